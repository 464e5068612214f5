.sections { display: flex; gap: 1.5rem; border-bottom: 1px solid var(--border) }
.sections a { margin-bottom: -1px; padding: 0.5rem 0.1rem; border-bottom: 2px solid transparent; color: var(--muted-foreground); text-decoration: none }
.sections a[aria-current] { border-color: var(--primary); color: var(--foreground); font-weight: 550 }
