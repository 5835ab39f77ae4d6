header { display: flex; flex-wrap: wrap; align-items: center; gap: 6px 16px }
h1 { display: flex; align-items: center; gap: 8px; margin: 0; font-size: 1.4rem }
h1 :global(svg) { color: var(--ticked) }
p { margin: 0 }
.tools { display: flex; flex-wrap: wrap; gap: 4px; margin-left: auto }
