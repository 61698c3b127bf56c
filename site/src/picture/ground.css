.pavement { fill: #ead9b8 }
.slab.pale { fill: #eee0c2 }
.slab.dim { fill: #e6d3b0 }
.joints { fill: none; stroke: #d9c49d; stroke-width: 0.08 }

.ballast { fill: #aaa08f }
.stones { stroke: #8d8373; stroke-width: 0.25; stroke-linecap: round }
.sleepers { stroke: #7b6650; stroke-width: 8; stroke-dasharray: 0.9 1.5 }
.rail-feet { stroke: #4d443c; stroke-width: 0.62 }
.rails { stroke: #dfe3e6; stroke-width: 0.26 }
.limit { fill: none; stroke: #6d6253; stroke-width: 0.14 }

.wicker { fill: var(--tint); stroke: var(--tint-dark); stroke-width: 0.1; stroke-linejoin: round }
.weave { fill: none; stroke: #f3dcae; stroke-width: 0.2; stroke-dasharray: 0.12 0.347 }
.weave.shared { stroke: var(--tint); stroke-width: 0.46; stroke-dasharray: 1.4 }
.hollow { fill: #5d3d1a; stroke: none }
.fruit { stroke-width: 0.07 }
.stalk { stroke-width: 0.1 }

.iron { fill: #23302e }
.lantern { fill: #ffe9a3; stroke: #b98f2e; stroke-width: 0.12 }
.lamppost text { fill: #23302e; font: 700 1.3px var(--font-sans); text-anchor: middle }
