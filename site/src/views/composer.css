.usual { display: flex; flex-wrap: wrap; align-items: center; gap: 0.3rem; margin: 0; font-size: 0.875rem }
.usual > span { margin-right: 0.2rem; color: var(--muted-foreground) }
.usual button { background: var(--paper) }
