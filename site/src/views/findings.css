/* A gap is drawn as the ghost of the case that ought to be there. */
.gap {
  display: grid;
  gap: 0.5rem;
  margin-top: 0.75rem;
  padding: 0.7rem 0.85rem;
  border: 1.5px dashed var(--gap-ink);
  border-radius: 8px;
  background: var(--gap-wash);
}

.gap p { display: flex; flex-wrap: wrap; align-items: center; gap: 0.35rem 0.5rem; margin: 0 }
.gap strong { color: var(--gap-ink) }

.covered, .note { display: flex; align-items: center; gap: 0.4rem; margin: 0.4rem 0 0; font-size: 0.875rem }
.covered { color: var(--good-ink) }
.note { color: var(--muted-foreground) }
.note > :global(svg) { flex: none }

.draft button { margin-left: auto; background: var(--paper) }
.overlap { color: var(--overlap-ink) }
.note button { flex: none; font-size: inherit }
.gap.traced { box-shadow: 0 0 0 4px var(--highlight) }
