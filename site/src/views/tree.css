header {
  display: flex;
  flex-wrap: wrap;
  align-items: center;
  justify-content: space-between;
  gap: 6px 16px;
  padding: 10px 16px;
  border-bottom: 1px solid var(--border);
}

.order { color: var(--muted-foreground); font-size: 0.8125rem; font-weight: 400 }
.rows { flex: 1; min-height: 0; container-type: inline-size }
.tree { box-sizing: border-box; height: 100%; padding: 6px 8px; border: 0; background: none; font-size: 0.9375rem }
.tree-line { height: 32px; border-radius: 6px }
.picked { background: color-mix(in srgb, var(--ticked) 11%, transparent) }
