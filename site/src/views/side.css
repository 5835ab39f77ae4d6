.tabs { flex: none; margin: 0; padding: 2px 16px 0 }

@media (max-width: 420px) {
  .tabs { gap: 0; justify-content: space-between; padding-inline: 10px; font-size: 0.8125rem }
}

.panel {
  display: grid;
  flex: 1;
  grid-template-columns: minmax(0, 1fr);
  grid-auto-rows: max-content;
  gap: 12px;
  min-height: 0;
  margin: 0;
  padding: 16px;
  overflow-y: auto;
}

.panel :global(h2) { margin: 0; font-size: 1.2rem }
.panel :global(p) { margin: 0 }
