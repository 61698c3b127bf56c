.dispatch { display: grid; grid-template-columns: 1fr 1fr; gap: 0.5rem }
.dispatch button:not(.send) { background: var(--card); border: 1px solid var(--border) }
.send { grid-column: 1 / -1; min-height: 2.75rem; font-size: 1rem }
.copy-link { grid-column: 1 / -1 }
.send.ready, .cleared button { background: #1d7440; color: #fff }

.verdict { position: absolute; inset: auto 0.5rem 0.6rem; display: grid; justify-items: center; pointer-events: none }
.notice { display: flex; align-items: center; gap: 1rem; padding: 0.6rem 1rem; border: 2px solid var(--problem); border-radius: var(--radius); background: var(--card); box-shadow: 0 6px 20px #0005; animation: rise 0.3s ease-out }
.notice.cleared { border-color: var(--fine) }
.notice p { margin: 0; font: 700 clamp(0.85rem, 2vw, 1.15rem) / 1.25 var(--font-heading) }
.notice button { flex: none; pointer-events: auto }

@keyframes rise { from { opacity: 0; translate: 0 0.75rem } }

@media (prefers-reduced-motion: reduce) {
  .notice { animation: none }
}

/* A phone's board is too small to share, so the verdict is a compact strip in place of the tip. */
@variant phone {
  .verdict { justify-items: stretch }
  .notice { justify-content: space-between; gap: 0.5rem; padding: 2px 2px 2px 0.5rem; box-shadow: none; animation: none }
  .notice p { font-size: 0.85rem; line-height: 1.15 }
  .notice button { min-height: 0 }
}

/* Upright, that's just above the board, so nothing has to move. */
@variant upright {
  .verdict { inset: auto 0 calc(100% + 4px) }
  .notice { min-height: 48px }
  .notice button { height: 40px }
}

/* Sideways, it's just under the board. */
@variant sideways {
  .verdict { inset: calc(100% + 3px) 0 auto }
  .notice { min-height: 44px }
  .notice button { height: 36px }

  .dispatch { grid-template-columns: 1fr auto auto; gap: 4px }
  .dispatch button { grid-column: auto; height: 40px; min-height: 0; padding-inline: 0.5rem; font-size: 0.875rem }
  .dispatch .copy-link { grid-column: 1 / -1; height: 32px }
  .dispatch button:not(.send) :global(svg) { display: none }
}
