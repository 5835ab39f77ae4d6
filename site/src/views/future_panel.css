.blind-spot { display: grid; gap: 6px; padding: 12px 14px; border-radius: 10px; background: color-mix(in srgb, var(--for-now-wash) 60%, var(--card)) }
h3 { display: flex; align-items: center; gap: 8px; margin: 0; font-size: 1.05rem }
h3 button { text-align: start; overflow-wrap: anywhere }
h3 button:hover { text-decoration: underline }
.badge { font-family: var(--font-sans) }
dl { display: grid; grid-template-columns: minmax(0, 1fr); gap: 10px; margin: 0 }
dl div { display: block }
dt { margin-bottom: 4px; color: var(--muted-foreground); font-size: 0.8125rem; font-weight: 400 }
dd { display: flex; flex-wrap: wrap; align-items: center; gap: 6px; margin: 0 }
dd button, .types .badge { max-width: 100%; height: auto; white-space: normal; overflow-wrap: anywhere }
