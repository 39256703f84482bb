.explorer { display: grid; gap: 0.7rem; padding: 1rem }

.trial { display: flex; flex-wrap: wrap; align-items: center; gap: 0.4rem 0.7rem; font-size: 0.875rem }
.trial label { display: flex; align-items: center; gap: 0.3rem; font-weight: 400; white-space: nowrap }
.trial input, .trial select { width: auto; min-width: 4.25rem; height: 2rem; min-height: 0; padding-block: 0; field-sizing: content }

.fate { min-height: 1.4rem; margin: 0; color: var(--muted-foreground); font-size: 0.875rem }
.fate :global(.math) { color: var(--foreground); line-height: 1 }

.example {
  display: inline-block;
  width: auto;
  max-width: 100%;
  padding: 0 0.5rem;
  border: 1px solid var(--rule);
  border-radius: 0.9rem;
  background: var(--paper);
  color: var(--foreground);
  white-space: normal;
}

.example:hover { border-color: var(--muted-foreground) }
