.branch-line { --dialog-width: 42rem }

form { display: grid; gap: 0.6rem; max-width: none }
.sizes { display: grid; grid-template-columns: repeat(auto-fit, minmax(11rem, 1fr)); gap: 0.5rem }
.size { display: grid; grid-template-columns: auto 1fr; align-items: center; align-content: start; gap: 0.2rem 0.5rem; padding: 0.6rem; border: 1px solid var(--border); border-radius: var(--radius); cursor: pointer }
.size:has(:checked) { border-color: var(--primary); box-shadow: 0 0 0 1px var(--primary) }
.size b { grid-area: 1 / 2 }
.about { grid-column: 1 / -1; display: grid; gap: 0.1rem; font-size: 0.85rem }
.about small { font-size: inherit; color: var(--muted-foreground) }

.going { display: grid; grid-template-columns: minmax(0, 1fr) auto; align-items: end; gap: 0.5rem }
#refusal { margin: 0; color: var(--problem) }
