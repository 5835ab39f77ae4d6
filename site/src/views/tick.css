.tick {
  display: inline-grid;
  flex: none;
  place-items: center;
  box-sizing: border-box;
  width: 18px;
  height: 18px;
  border: 1.5px solid var(--muted-foreground);
  border-radius: 5px;
  background: var(--card);
  transition: background-color 120ms, border-color 120ms;
}

.tick :global(svg) { width: 13px; height: 13px; stroke-width: 3.5 }
.ticked_folder { border-color: var(--ticked); background: var(--ticked); color: var(--on-ticked) }
.file.tick-full { border-color: var(--ticked); color: var(--ticked) }

.unticked_folder:not(.tick-empty) {
  border: 1.5px dashed var(--for-now);
  background: var(--for-now-wash);
  color: var(--for-now);
}

.legend {
  display: flex;
  flex-wrap: wrap;
  gap: 4px 16px;
  margin: 0;
  padding: 0;
  color: var(--muted-foreground);
  font-size: 0.8125rem;
  list-style: none;
}

.legend li { display: flex; align-items: center; gap: 6px; margin: 0 }
