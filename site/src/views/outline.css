.cases { display: grid; gap: 0.6rem; margin: 0.4rem 0 0; padding: 0 }
.cases > :global(li) { position: relative; display: block; min-width: 0; padding: 0; border: 0; background: var(--paper) }

/* A case's handle sits in the margin, and darkens when its heading is pointed at. */
.cases > :global(li) > :global(.sortable-handle) {
  position: absolute;
  top: 0;
  left: -1.55rem;
  margin: 0;
  scale: 0.8;
  opacity: 0.3;
}

.cases > :global(li:has(> .case > header:hover)) > :global(.sortable-handle),
.cases > :global(li) > :global(.sortable-handle:is(:hover, :focus-visible)) { opacity: 1 }

.case > header { display: flex; flex-wrap: wrap; align-items: center; gap: 0.15rem 0.5rem }
.case h3 { margin: 0; font-size: 1.1rem; font-weight: 600; letter-spacing: 0 }
.case[data-status=impossible] > header h3 :global(.math) { color: var(--muted-foreground); font-weight: 400 }

.given { color: var(--muted-foreground); font-size: 0.85rem }

/* The rail runs down from the case's number, beside all that the case's assumption applies to. */
.body { margin-left: 0.8rem; padding-left: 1.35rem; border-left: 2px solid var(--rule) }

.reasoning { font: 1.05rem/1.45 var(--font-serif) }

.condition { padding: 0 0.25rem; border-radius: 4px; font: inherit; text-align: left }
.condition:hover { background: var(--desk) }

.tools { display: flex; align-items: center; gap: 0.1rem; margin-left: auto }
.tools button, .add, .reorder, .mirror { color: var(--muted-foreground) }

.mark { display: flex; align-items: center; gap: 0.4rem; cursor: pointer }

.mark input { margin: 0 }

.mark, .standing { margin-right: 0.5rem; white-space: nowrap; color: var(--muted-foreground); font-size: 0.85rem; font-weight: 500 }
.standing[data-status=has_gap] { color: var(--gap-ink) }
.standing[data-status=complete] { color: var(--good-ink) }

/* The integers that are being tried leave a trail down the outline. */
.case > header.traced { border-radius: 6px; background: var(--highlight); box-shadow: 0 0 0 2px var(--highlight) }

@media (max-width: 40rem) {
  .body { margin-left: 0.2rem; padding-left: 0.9rem }
  .tools { flex-wrap: wrap; justify-content: end }
  .tools .add, .tools .mirror { padding-inline: 0.3rem }
  .given { display: none }
}
