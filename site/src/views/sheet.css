.paper { min-width: 0; padding: 1.4rem 2rem 1.75rem; box-shadow: 0 2px 12px #0000000a }

h2 { margin: 0; font: italic 600 1.1rem/1.75rem var(--font-serif); letter-spacing: 0 }
h2::after { content: "." }

.theorem { margin-bottom: 1rem; padding-bottom: 1rem; border-bottom: 1px solid var(--rule) }
.theorem .statement { font: 1.5rem/1.3 var(--font-serif) }

.paper:focus { outline: none }
.paper > header { display: flex; align-items: center; gap: 0.1rem }
.paper > header h2 { margin-right: auto }

.hypothesis { display: flex; flex-wrap: wrap; align-items: center; gap: 0 0.5rem }
.hypothesis button { color: var(--muted-foreground) }
.hypothesis button:first-child { margin-left: -0.6rem }
.hypothesis p { margin: 0; font: 1.05rem/1.75rem var(--font-serif) }
.hypothesis :global(.math) { font-size: 1em }

.tombstone { width: 0.85rem; height: 1rem; margin: 0.5rem 0 0 auto; background: var(--foreground) }

@media (prefers-reduced-motion: no-preference) {
  .tombstone { animation: stamp 0.45s ease-out }
}

@keyframes stamp { from { scale: 4; opacity: 0 } }

@media (max-width: 40rem) {
  .paper { padding: 1rem 0.6rem 1.25rem 1.1rem }
  .paper > header { flex-wrap: wrap }
  .theorem .statement { font-size: 1.25rem }
}
