form { display: flex; flex-direction: row; gap: 6px; max-width: none }
form input { flex: 1; min-width: 0 }
.type { margin-right: 8px; font-weight: 550 }
.excluded { color: var(--muted-foreground); text-decoration: line-through }
.keeper { display: flex; align-items: center; gap: 2px; font-weight: 400 }
.keeper small { color: var(--ticked); font-size: 0.8125rem; line-height: 1.35; overflow-wrap: anywhere }
.keeper button { flex: none }

/* The switches have to stay in sight, so a narrow table gives up two of its figures. */
@media (max-width: 480px), (1000px <= width <= 1180px) {
  .types :global(:is(th, td):is(:nth-child(2), :nth-child(4))) { display: none }
}
