.condition-form {
  display: grid;
  gap: 0.5rem;
  max-width: none;
  margin: 0.5rem 0;
  padding: 0.75rem;
  border-radius: 8px;
  background: var(--desk);
}

.entry { display: flex; flex-wrap: wrap; gap: 0.4rem }
.entry input { flex: 1 1 9rem; width: auto; min-width: 0; background: var(--paper); font: 1.1rem var(--font-serif) }

.reading { min-height: 1.4rem; margin: 0; color: var(--muted-foreground); font-size: 0.875rem }
.reading :global(.math) { color: var(--foreground); line-height: 1 }
.reading.refused { color: var(--gap-ink) }
