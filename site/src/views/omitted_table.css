.lines { display: grid; justify-items: start; padding: 4px 0; font-weight: 400; line-height: 1.35; text-align: start }
.lines small { color: var(--muted-foreground); font-size: 0.8125rem; overflow-wrap: anywhere }
.file { font-weight: 550; text-align: start; overflow-wrap: anywhere }
.file:hover { text-decoration: underline }
