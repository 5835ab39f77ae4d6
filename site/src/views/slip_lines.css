.group { display: grid; grid-template-columns: minmax(0, 1fr); gap: 8px; padding: 8px 0; border-top: 1px solid var(--border) }
.group:has([aria-expanded="true"].opener) { margin-bottom: -1px; padding-bottom: 0 }
.line, .offers { display: flex; flex-wrap: wrap; align-items: center; gap: 4px 8px }
.line { justify-content: end }
.offers { justify-content: end; gap: 4px 6px }
.offers :global(button) { padding-inline: 8px }
.opener { display: flex; flex: 1 1 auto; align-items: center; justify-content: start; gap: 6px; max-width: 100%; text-align: start }
.opener :global(svg), .opener small, .badge { flex: none }
.opener strong { font-weight: 550; overflow-wrap: anywhere }
.opener:hover strong { text-decoration: underline }
.opener small { color: var(--muted-foreground) }
.badge { font-size: 0.75rem }
