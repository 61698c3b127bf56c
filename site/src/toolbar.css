.toolbar { display: flex; flex-wrap: wrap; align-items: center; justify-content: space-between; gap: 0.5rem }
.toolbar button { touch-action: manipulation }
.cluster { display: flex; gap: 2px }
.cluster button { background: var(--card); border: 1px solid var(--border) }
.fold { display: flex; align-items: center; gap: 0.4rem }

.swatch { padding: 0 }
.swatch svg { width: 1.5rem; height: 1.5rem; fill: var(--tint) }
.cluster .swatch[aria-pressed="true"] { background: var(--tint); border-color: var(--tint-dark) }
.swatch[aria-pressed="true"] svg { fill: #fff }

.guidance { margin: 0; font-size: 0.85rem; color: var(--muted-foreground) }

@media (max-width: 56rem) {
  .toolbar { column-gap: 0.1rem }
  .toolbar .segmented button { padding-inline: 0.35rem; gap: 0.2rem }
  .swatch { width: 1.9rem; min-width: 0 }
  .guidance { min-height: 2lh }
}
