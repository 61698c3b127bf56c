.dispatch { display: grid; grid-template-columns: 1fr 1fr; gap: 0.5rem }
.dispatch button:not(.send) { background: var(--card); border: 1px solid var(--border) }
.send { grid-column: 1 / -1; min-height: 2.75rem; font-size: 1rem }
.send.ready, .cleared button { background: #1d7440; color: #fff }

.verdict { position: absolute; inset: auto 0.5rem 0.6rem; display: grid; justify-items: center; pointer-events: none }
.notice { display: flex; align-items: center; gap: 1rem; padding: 0.6rem 1rem; border: 2px solid var(--problem); border-radius: var(--radius); background: var(--card); box-shadow: 0 6px 20px #0005; animation: rise 0.3s ease-out }
.notice.cleared { border-color: var(--fine) }
.notice p { margin: 0; font: 700 clamp(0.85rem, 2vw, 1.15rem) / 1.25 var(--font-heading) }
.notice button { flex: none; pointer-events: auto }

@keyframes rise { from { opacity: 0; translate: 0 0.75rem } }

@media (prefers-reduced-motion: reduce) {
  .notice { animation: none }
}
