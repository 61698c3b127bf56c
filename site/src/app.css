/* The board is as large as it can be with the toolbar still in the window. */
.page {
  --side-width: 20rem;
  max-width: max(62rem, calc((100dvh - 11.5rem) * 1.5 + var(--side-width) + 3.75rem));
  margin: 0 auto;
  padding: 0 1.25rem 1rem;
}

/* The scalloped edge of an awning hangs along the top of the window. */
.page::before {
  content: "";
  position: absolute;
  inset: 0 0 auto;
  height: 16px;
  background: repeating-linear-gradient(90deg, #d23c30 0 28px, #fffdf7 28px 56px);
  mask: radial-gradient(14px 11px at 50% 5px, #000 96%, #0000) 0 0 / 28px 16px, linear-gradient(#000 5px, #0000 0);
}

header { display: flex; flex-wrap: wrap; align-items: center; gap: 0.5rem 1.25rem; padding: 1.6rem 0 0.75rem }
h1 { margin: 0 auto 0 0; font-size: 1.75rem; letter-spacing: -0.01em }
h1 em { color: var(--primary-text); font-weight: 400 }

main {
  display: grid;
  grid-template: "stage briefing" auto "stage train" auto "stage report" 1fr / minmax(0, 1fr) var(--side-width);
  column-gap: 1.25rem;
}

.stage { grid-area: stage; display: grid; gap: 0.6rem; align-content: start }
.briefing { grid-area: briefing; margin-bottom: 0.75rem }
.briefing h2 { margin: 0 0 0.2rem; font-size: 1.35rem }
.briefing p { margin: 0; font-size: 0.9rem; line-height: 1.4; color: var(--muted-foreground) }

/* A long list scrolls, so that the page keeps its height while something is being dragged. */
.findings-pane { grid-area: report; contain: size; overflow-y: auto; padding: 0.75rem; border: 1px solid var(--border); border-radius: var(--radius); background: var(--card) }

@media (max-width: 56rem) {
  .page { padding-inline: 0.6rem }
  h1 { font-size: 1.35rem }
  main { grid-template: "briefing" "stage" "train" "report" / minmax(0, 1fr) }
  .stage { margin-bottom: 0.75rem }
  .findings-pane { contain: none; min-height: 22rem }
}
