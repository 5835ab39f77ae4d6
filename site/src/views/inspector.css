.inspector {
  display: grid;
  grid-template-columns: minmax(0, 1fr);
  gap: 6px;
  padding: 12px 16px 14px;
  border-top: 1px solid var(--border);
  background: color-mix(in srgb, var(--desk) 45%, var(--card));
}

.title { display: flex; flex-wrap: wrap; align-items: baseline; gap: 0 12px }
h2 { margin: 0; font-size: 1.125rem; overflow-wrap: anywhere }
.facts { color: var(--muted-foreground); font-size: 0.8125rem }
.why, .vital-already { margin: 0 }
.choices { display: flex; flex-wrap: wrap; align-items: center; gap: 6px; margin-top: 4px }
.choices button { border: 1px solid var(--border); background: var(--card) }
.choices button[aria-pressed="true"] { border-color: var(--foreground); box-shadow: 0 0 0 0.5px var(--foreground); color: var(--foreground) }
.vital { margin-left: auto; font-weight: 550 }
