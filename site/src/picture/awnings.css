.cream { fill: #fffaf0 }
.stripe { fill: var(--tint) }

/* The cloth is sheer while the player works, so that the baskets show through it. */
.cloth { fill-opacity: var(--cloth-opacity, 0.42); transition: fill-opacity 0.5s }
.hem { fill: none; stroke: var(--tint-dark); stroke-width: 0.16; stroke-linecap: round }
.selected .hem { stroke-width: 0.34 }

.flap { transition: transform 0.55s cubic-bezier(0.45, 0, 0.35, 1) }
.folded .flap { transform: scaleY(-1) }
.lining { fill: var(--tint); opacity: 0; transition: opacity 0.1s 0.2s }
.folded .lining { opacity: 0.55 }

.landing { opacity: 0; transition: opacity 0.3s; pointer-events: none }
.outlined .landing { opacity: var(--guide-opacity, 1) }
.landing .area { fill: var(--tint-dark); fill-opacity: 0.13 }
.landing .edge { fill: none; stroke: var(--tint-dark); stroke-width: 0.17; stroke-dasharray: 0.6 0.45 }

/* A flap that a stopped train keeps folded lies on its outline, which its hem would cover. */
.outlined.folded .flap .hem { stroke-opacity: calc(1 - var(--guide-opacity, 1)) }

.hinge { stroke: #3b2f25; stroke-width: 0.56 }
.knuckles { stroke: #f0cf7a; stroke-width: 0.28; stroke-dasharray: 1 0.3 }

.post { fill: var(--tint); stroke: var(--tint-dark); stroke-width: 0.12 }
.finial { fill: #fffaf0 }

@media (prefers-reduced-motion: reduce) {
  .flap, .lining { transition: none }
}
