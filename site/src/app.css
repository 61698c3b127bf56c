/* The board is as large as it can be with the toolbar still in the window. */
.page {
  --side-width: 20rem;
  max-width: max(62rem, calc((100dvh - 10rem) * 1.5 + var(--side-width) + 3.75rem));
  margin: 0 auto;
  padding: 0 1.25rem 1rem;
}

/* The scalloped edge of an awning hangs along the top of the window. */
.page::before {
  content: "";
  position: absolute;
  inset: 0 0 auto;
  height: 16px;
  background: repeating-linear-gradient(90deg, #d23c30 0 28px, #fffdf7 28px 56px);
  mask: radial-gradient(14px 11px at 50% 5px, #000 96%, #0000) 0 0 / 28px 16px, linear-gradient(#000 5px, #0000 0);
}

header { display: flex; flex-wrap: wrap; align-items: center; gap: 0.5rem 1.25rem; padding: 1.6rem 0 0.75rem }
h1 { margin: 0 auto 0 0; font-size: 1.75rem; letter-spacing: -0.01em }
h1 em { color: var(--primary-text); font-weight: 400 }

.extras { display: flex }

nav { display: flex; gap: 0.7rem; background: linear-gradient(#8a755c 0 0) center / 100% 3px no-repeat }
.station { display: grid; place-items: center; width: 2rem; height: 2rem; padding: 0; border: 2px solid #8a755c; border-radius: 50%; background: var(--card); font-weight: 700; font-size: 0.9rem }
.station :global(svg) { margin: 0 }
.station.cleared { background: #1d7440; border-color: #1d7440; color: #fff }
.station[aria-current="true"] { box-shadow: 0 0 0 2px var(--paper), 0 0 0 5px var(--primary) }

main {
  display: grid;
  grid-template: "stage briefing" auto "stage train" auto "stage report" 1fr / minmax(0, 1fr) var(--side-width);
  column-gap: 1.25rem;
}

.stage { grid-area: stage; display: grid; gap: 0.6rem; align-content: start }
.briefing { grid-area: briefing; margin-bottom: 0.75rem }
.briefing h2 { margin: 0 0 0.2rem; font: 700 1.4rem var(--font-heading) }
.briefing .alert { margin-bottom: 0.5rem }
.briefing p { margin: 0; font-size: 0.9rem; line-height: 1.4; color: var(--muted-foreground) }

.dispatch-pane { grid-area: train; margin-bottom: 0.75rem }
.frame { position: relative }

/* A long list scrolls, so that the page keeps its height while something is being dragged. */
.findings-pane { grid-area: report; contain: size; overflow-y: auto; padding: 0.75rem; border: 1px solid var(--border); border-radius: var(--radius); background: var(--card) }

@variant narrow {
  .page { padding-inline: 0.6rem }
  h1 { font-size: 1.35rem }
  nav { gap: clamp(1px, (100vw - 20rem) / 8, 0.7rem) }
  main { grid-template: "briefing" "stage" "train" "report" / minmax(0, 1fr) }
  .stage { margin-bottom: 0.75rem }
  .findings-pane { contain: none; min-height: 22rem }
}

@variant upright {
  .briefing p { min-height: 2lh }
  .page:has(:global(#notice)) .briefing p { visibility: hidden }
}

/* On a phone held sideways, the controls stand beside the board, and only the tip and the list
   scroll. */
@variant sideways {
  .page {
    --board-height: min(100dvh - 96px, (100vw - 300px) / 1.5);
    display: grid;
    grid-template:
      "header toolbar" 46px
      "board toolbar" auto
      "board train" auto
      "board guidance" auto
      "board report" minmax(0, 1fr)
      "briefing report" calc(100dvh - 50px - var(--board-height))
      / calc(var(--board-height) * 1.5) minmax(0, 1fr);
    column-gap: 8px;
    height: 100dvh;
    padding: 0 8px 4px;
  }

  .page::before { width: 200%; scale: 0.5; transform-origin: 0 0 }
  main, .stage { display: contents }

  header { grid-area: header; flex-flow: row-reverse; gap: 0; padding: 8px 0 2px 4px; justify-content: space-between }
  h1 { position: absolute; clip-path: inset(50%); width: 1px; height: 1px; overflow: hidden }
  .extras :global(> button) { width: 36px; min-width: 0; height: 36px; min-height: 0; padding: 0 }
  nav { gap: 4px; min-width: 0 }
  .station { flex: 0 1 auto; width: 28px; min-width: 0; height: 28px }
  .station[aria-current="true"] { box-shadow: 0 0 0 1px var(--paper), 0 0 0 3px var(--primary) }

  .frame { grid-area: board }
  .briefing { grid-area: briefing; margin: 4px 0 0; overflow-y: auto; line-height: 1.2 }
  .briefing .alert { margin-bottom: 2px; padding: 2px 0.5rem }
  .briefing h2 { display: inline; margin-inline-end: 0.4rem; font-size: 0.95rem }
  .briefing p { display: inline; font-size: 0.8rem; line-height: inherit }
  .page:has(:global(#notice)) .briefing { visibility: hidden }
  .dispatch-pane { margin: 4px 0 }
  .findings-pane { contain: size; min-height: 0; padding: 0.4rem 0.5rem }
}
