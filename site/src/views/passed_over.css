.passed-over { padding: 10px 14px; border-radius: 8px; background: var(--for-now-wash) }
