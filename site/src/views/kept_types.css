/* However many types are excluded, the tree keeps its room. */
.keep-switches { display: flex; flex-wrap: wrap; gap: 6px 18px; max-height: 5.5rem; margin: 0 -4px; padding: 4px; overflow-y: auto }
.keeping { margin: 0; overflow-wrap: anywhere }
