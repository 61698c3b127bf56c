.report { display: grid; gap: 0.75rem; align-content: start }
.findings { --tone: var(--problem) }
.topic-shade { --tone: var(--sunny) }
.findings.clear { --tone: var(--fine) }

h3 { display: flex; align-items: center; gap: 0.45rem; margin: 0 0 0.15rem; font: 700 0.9rem var(--font-sans); color: var(--tone) }
.tally { display: grid; place-items: center; margin-inline-start: auto; min-width: 1.4rem; height: 1.4rem; border-radius: 1rem; background: var(--tone); color: var(--card); font-size: 0.8rem }

ul { margin: 0; padding: 0; list-style: none }
li, p { margin: 0; padding: 0.15rem 0.5rem; border-inline-start: 2px solid var(--tone); margin-inline-start: 0.45rem; font-size: 0.85rem; line-height: 1.3 }
li:hover { background: color-mix(in srgb, var(--tone) 12%, transparent); cursor: default }
li button { font: inherit; text-align: start; cursor: inherit }
p { color: var(--muted-foreground) }

.topic-shade ul { display: flex; flex-wrap: wrap; gap: 0.25rem; margin-inline-start: 0.45rem; padding: 0.15rem 0.5rem; border-inline-start: 2px solid var(--tone) }
.topic-shade li { margin: 0; border: 1px solid color-mix(in srgb, var(--tone) 40%, transparent); border-radius: 1rem }

.segmented { display: flex }
.segmented button { flex: 1 }

.findings.of-awning, .of-awning .topic-shade { --tone: var(--tint) }
.of-awning .tally { --tone: var(--problem) }
.of-awning.clear .tally { --tone: var(--fine) }

/* The whole of an awning's heading can be pressed, and the selected one is ringed in its color. */
.of-awning h3 { position: relative; padding: 0.2rem 0.3rem 0.2rem 0.4rem; border-radius: 0.5rem; color: var(--foreground) }
.of-awning h3::before { content: ""; width: 0.9rem; height: 0.9rem; border-radius: 0.25rem; background: var(--tint) }
.of-awning h3 button { font: inherit }
.of-awning h3 button::after { content: ""; position: absolute; inset: 0 }
.of-awning h3:hover { background: color-mix(in srgb, var(--tint) 12%, transparent) }
.of-awning h3:has([aria-pressed="true"]) { background: color-mix(in srgb, var(--tint) 22%, transparent); outline: 2px solid var(--tint); outline-offset: -2px }

@variant sideways {
  .segmented { margin-bottom: -0.5rem }
  .segmented button { height: 28px; min-height: 0 }
}
