.toolbar { display: flex; flex-wrap: wrap; align-items: center; justify-content: space-between; gap: 0.5rem }
.toolbar button { touch-action: manipulation }
.cluster { display: flex; gap: 2px }
.cluster button { background: var(--card); border: 1px solid var(--border) }
.fold { display: flex; align-items: center; gap: 0.4rem }

.swatch { padding: 0 }
.swatch svg { width: 1.5rem; height: 1.5rem; fill: var(--tint) }
.cluster .swatch[aria-pressed="true"] { background: var(--tint); border-color: var(--tint-dark) }
.swatch[aria-pressed="true"] svg { fill: #fff }

.guidance { margin: 0; font-size: 0.85rem; color: var(--muted-foreground) }

@variant narrow {
  .toolbar { column-gap: 0.1rem }
  .toolbar .segmented button { padding-inline: 0.35rem; gap: 0.2rem }
  .swatch { width: 1.9rem; min-width: 0 }
  .guidance { min-height: 2lh }
}

@variant sideways {
  .toolbar { grid-area: toolbar; gap: 4px; padding-top: 12px }
  .toolbar button { height: 36px; min-height: 0 }
  .toolbar .segmented button { height: 32px }
  .cluster { flex: auto }
  .cluster button { flex: auto; width: 32px; min-width: 0 }

  /* The switch moves up beside the tools, which saves a row on the narrowest screens. */
  .segmented ~ .cluster { order: 1 }
  .fold { min-height: 36px }

  .guidance { grid-area: guidance; margin-bottom: 4px; font-size: 0.75rem; line-height: 1.25 }
}
