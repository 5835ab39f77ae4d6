.later { width: min(40rem, 100vw - 20px); max-width: none }
p { margin: 0 }
.doubt { padding: 10px 14px; border-radius: 8px; background: var(--for-now-wash) }
footer { display: flex; justify-content: end; gap: 8px }
