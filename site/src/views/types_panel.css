form { display: flex; flex-direction: row; gap: 6px; max-width: none }
form input { flex: 1; min-width: 0 }
.type { margin-right: 8px; font-weight: 550 }
.excluded { color: var(--muted-foreground); text-decoration: line-through }
