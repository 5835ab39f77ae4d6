form { display: flex; flex-direction: row; gap: 6px; max-width: none }
form input { flex: 1; min-width: 0 }
.type { margin-right: 8px; font-weight: 550 }
.excluded { color: var(--muted-foreground); text-decoration: line-through }

/* The switches have to stay in sight, so a narrow table gives up two of its figures. */
@media (max-width: 480px), (1000px <= width <= 1180px) {
  .types :global(:is(th, td):is(:nth-child(2), :nth-child(4))) { display: none }
}
