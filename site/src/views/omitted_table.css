.lines { display: grid; justify-items: start; padding: 4px 0; font-weight: 400; line-height: 1.35; text-align: start }
.lines small { color: var(--muted-foreground); font-size: 0.8125rem; overflow-wrap: anywhere }
.offers { display: grid; justify-items: end; gap: 4px; padding: 4px 0 }
.offers :global(button) { padding-inline: 8px }
.file { font-weight: 550; text-align: start; overflow-wrap: anywhere }
.file:hover { text-decoration: underline }

/* Beside the tree in a small window, the columns tighten so that the Tick buttons stay in sight. */
@media (1000px <= width <= 1240px) {
  .omitted-files :global(:is(th, td)) { min-width: 0; padding-inline: 4px }
  .omitted-files :global(td:nth-child(2)) { width: 5.5rem }
}
