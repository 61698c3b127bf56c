.help { --dialog-width: 50rem }
.pages { display: flex; flex-wrap: wrap; gap: 1rem 2rem; font-size: 0.92rem }
.pages > :global(*) { flex: 1 1 17rem; margin: 0 }
.rules { display: grid; gap: 0.6rem; align-content: start }
.rules > * { margin: 0 }
.rules h3 { font: 700 1.05rem var(--font-heading) }

.rules svg { width: 100%; border-radius: var(--radius); background: #ead9b8 }
.cloth { fill: var(--tint); fill-opacity: 0.6; stroke: var(--tint-dark); stroke-width: 0.2 }
.cloth.flap { fill-opacity: 0.3 }
.landing { fill: var(--tint-dark); fill-opacity: 0.1; stroke: var(--tint-dark); stroke-width: 0.2; stroke-dasharray: 0.6 0.45 }
.hinge { stroke: #3b2f25; stroke-width: 0.5 }
.post { fill: #fffaf0; stroke: var(--tint-dark); stroke-width: 0.3 }
text { fill: #3b2f25; font-size: 1.7px }

@variant sideways {
  .wide-only { display: none }
}
