.summary { display: grid; grid-template-columns: repeat(4, minmax(0, 1fr)); gap: 12px }

.figure {
  display: grid;
  grid-template-columns: minmax(0, 1fr);
  align-content: start;
  padding: 10px 16px 12px;
  text-align: start;
}

.figure:hover { border-color: var(--muted-foreground) }
.label, small { color: var(--muted-foreground); font-size: 0.8125rem }
small { overflow-wrap: anywhere }
strong { display: flex; align-items: center; gap: 8px; font-family: var(--font-heading); font-size: 1.55rem; line-height: 1.3 }
strong :global(svg) { flex: none; width: 0.8em; height: 0.8em }
.caution { border-color: color-mix(in srgb, var(--for-now) 40%, transparent); background: var(--for-now-wash) }
.caution strong { color: var(--for-now) }
.alarm { border-color: color-mix(in srgb, var(--risk) 40%, transparent); background: var(--risk-wash) }
.alarm strong { color: var(--risk) }

@media (max-width: 999px) {
  .summary { grid-template-columns: repeat(2, minmax(0, 1fr)); gap: 8px }
  .figure { padding: 8px 12px 10px }
  strong { font-size: 1.15rem }
}
