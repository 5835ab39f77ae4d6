/* It may be drawn in a heading. */
.badge { font-family: var(--font-sans) }
