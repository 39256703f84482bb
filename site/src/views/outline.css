.cases { margin: 0; padding: 0; list-style: none }

.case { margin-top: 0.6rem }
.case > header { display: flex; flex-wrap: wrap; align-items: center; gap: 0.15rem 0.5rem }
.case h3 { margin: 0; font-size: 1.1rem; font-weight: 600; letter-spacing: 0 }
.case[data-status=impossible] > header h3 :global(.math) { text-decoration: line-through; opacity: 0.65 }

.given { color: var(--muted-foreground); font-size: 0.85rem }

/* The rail runs down from the case's number, beside all that the case's assumption applies to. */
.body { margin-left: 0.8rem; padding-left: 1.35rem; border-left: 2px solid var(--rule) }

.reasoning { font: 1.05rem/1.45 var(--font-serif) }

.condition { padding: 0 0.25rem; border-radius: 4px; font: inherit; text-align: left }
.condition:hover { background: var(--desk) }

.tools { display: flex; align-items: center; gap: 0.1rem; margin-left: auto }
.tools button, .add { color: var(--muted-foreground) }

.mark { display: flex; align-items: center; gap: 0.4rem; cursor: pointer }

.mark, .standing { margin-right: 0.5rem; white-space: nowrap; color: var(--muted-foreground); font-size: 0.85rem; font-weight: 500 }
.standing[data-status=has_gap] { color: var(--gap-ink) }
.standing[data-status=complete] { color: var(--good-ink) }
