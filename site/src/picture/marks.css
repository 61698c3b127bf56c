.mark { transition: opacity 0.2s; pointer-events: none }
.mark.dimmed { opacity: 0.2 }

.sunlight { fill: #fff9c4; fill-opacity: 0.22 }
.lit .sunlight { fill: #fff04d; fill-opacity: 0.8 }
.halo { fill: #fffbe0; stroke: #d98200; stroke-width: 0.1 }
.rays { fill: none; stroke: #ef8f00; stroke-width: 0.3; stroke-dasharray: 0.2 0.365 }
.disk { fill: #f7a600 }

/* The yellow is sheer, so that a basket shows between the checks. */
.hazard-ground { fill: #fff200; fill-opacity: 0.52 }
.hazard-check { fill: #141210 }
.collision { stroke: #141210; stroke-width: 0.12; stroke-linejoin: round; paint-order: stroke }
.ring { fill: none; stroke: #d1001f; stroke-width: 0.3 }

.whole { fill: #fff; opacity: 0 }
.lit .whole { opacity: 0.55 }
