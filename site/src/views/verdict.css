.verdict { --tone: var(--foreground); display: grid; gap: 0.6rem; padding: 1rem 1.15rem }
.verdict[data-verdict=missed] { --tone: var(--gap-ink) }
.verdict[data-verdict=complete] { --tone: var(--good-ink); border-color: var(--good-ink) }

h2 { margin: 0 0 0.15rem; color: var(--tone); font: 600 1.6rem/1.2 var(--font-serif); letter-spacing: 0 }
p { margin: 0 }
small, .to-do span { color: var(--muted-foreground); font-size: 0.8rem }

.to-do { display: flex; flex-wrap: wrap; align-items: center; gap: 0.4rem }
.gaps { background: var(--gap-wash); color: var(--gap-ink) }
