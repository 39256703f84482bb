.menu-heading { margin: 0; padding: 0.4rem 0.6rem 0.2rem; color: var(--muted-foreground); font-size: 0.75rem; font-weight: 600 }

.saved-title { max-width: min(20rem, 70vw); overflow: hidden; text-overflow: ellipsis; white-space: nowrap }

.two-lines { display: grid; padding-block: 0.2rem; line-height: 1.3 }
.two-lines small { color: var(--muted-foreground) }

/* It stays at the top where the verdict moves up. */
.unreadable { grid-column: 1 / -1; order: -2; display: flex; flex-wrap: wrap; align-items: center; gap: 0.5rem }
.unreadable p { flex: 1 1 20rem; margin: 0 }
