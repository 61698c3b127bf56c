.toolbar { display: flex; flex-wrap: wrap; align-items: center; justify-content: space-between; gap: 0.5rem }
.toolbar button { touch-action: manipulation }
.cluster { display: flex; gap: 2px }
.fold { display: flex; align-items: center; gap: 0.4rem }

.swatch { padding: 0 }
.swatch svg { width: 1.5rem; height: 1.5rem; fill: var(--tint) }
.swatch[aria-pressed="true"] { background: var(--tint); border-color: var(--tint-dark) }
.swatch[aria-pressed="true"] svg { fill: #fff }

.guidance { margin: 0; font-size: 0.85rem; color: var(--muted-foreground) }

@media (max-width: 56rem) {
  .guidance { min-height: 2lh }
}
