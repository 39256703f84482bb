.help { width: 38rem; max-width: calc(100vw - 2rem) }

h2, h3 { font-family: var(--font-serif); letter-spacing: 0 }
h2 { font-size: 1.5rem; outline: none }
h3 { font-size: 1.15rem }
li { margin-bottom: 0.4rem }

dl { display: grid; grid-template-columns: auto 1fr; gap: 0.6rem 1rem }
dd { display: flex; flex-wrap: wrap; gap: 0.35rem 0.7rem; margin: 0 }
