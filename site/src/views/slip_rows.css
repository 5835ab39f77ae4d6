.history { display: flex; flex-wrap: wrap; align-items: center; gap: 2px 6px; margin-top: 3px }
.history .badge { font-size: 0.75rem }
.origin { color: var(--for-now); font-size: 0.8125rem; overflow-wrap: anywhere }
.since, .standing { color: var(--muted-foreground); font-size: 0.8125rem }
