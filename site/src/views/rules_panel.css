.rules { --code-max-height: max(12rem, 100dvh - 38rem) }
.rule-link { white-space: nowrap }
.stale { padding: 10px 14px; border-radius: 8px; background: var(--for-now-wash) }
.source { overflow-wrap: anywhere }
