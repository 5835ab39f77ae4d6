form { display: grid; grid-template-columns: minmax(0, 1fr); gap: 12px; max-width: none }
.drop { display: grid; gap: 4px; padding: 0; border: 0 }

textarea {
  field-sizing: fixed;
  width: 100%;
  height: 11rem;
  font-family: ui-monospace, monospace;
  font-size: 0.8125rem;
}

p { margin: 0 }
.held { display: grid; place-content: center; justify-items: center; gap: 8px; height: 11rem; border-radius: 8px; background: var(--muted) }
.preview { font-weight: 550 }
.skipped { padding: 10px 14px; border-radius: 8px; background: var(--for-now-wash); font-size: 0.875rem }
.skipped ul { margin: 4px 0 0; padding-left: 1.2em; overflow-wrap: anywhere }
