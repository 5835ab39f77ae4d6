.later { width: min(40rem, 100vw - 20px); max-width: none }
h2 { margin-bottom: 4px; font-size: 1.35rem }
.muted { margin: 0 0 12px }
.doubt { margin: 0; padding: 10px 14px; border-radius: 8px; background: var(--for-now-wash); overflow-wrap: anywhere }
footer { display: flex; justify-content: end; gap: 8px }
