.rules { --code-max-height: max(12rem, 100dvh - 38rem) }
.rule-link { white-space: nowrap }
