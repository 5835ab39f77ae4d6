button { border: 1px solid var(--border); background: var(--card) }
.cost { color: var(--muted-foreground) }
