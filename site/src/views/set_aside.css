.set-aside .stack { display: grid; grid-template-columns: minmax(0, 1fr); gap: 6px }
h3 { margin: 8px 0 0; color: var(--muted-foreground); font-family: var(--font-sans); font-size: 0.8125rem; font-weight: 400 }
.scope { font-weight: 550; overflow-wrap: anywhere }
