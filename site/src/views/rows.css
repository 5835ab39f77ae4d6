.target { display: grid; flex: none; place-items: center; width: 28px; height: 32px; cursor: pointer }
.target:hover :global(.tick) { box-shadow: 0 0 0 3px color-mix(in srgb, var(--ticked) 25%, transparent) }
.kind { flex: none; margin-right: 2px; color: var(--muted-foreground) }
.name { min-width: 3ch; overflow: hidden; text-overflow: ellipsis; white-space: pre }
.folder { font-weight: 550 }
.omitted { color: var(--muted-foreground); font-weight: 400 }
.vital { display: flex; flex: none; color: var(--for-now) }
.vital :global(svg) { width: 14px; height: 14px; fill: currentColor }

/* In a crowded row, this gives up its words before the name does. */
.exposed {
  flex: 0 1000 auto;
  box-sizing: border-box;
  min-width: 3rem;
  overflow: hidden;
  text-overflow: ellipsis;
  white-space: nowrap;
  margin-left: 4px;
  padding: 1px 8px;
  border-radius: 99px;
  background: var(--risk-wash);
  color: var(--risk);
  font-size: 0.75rem;
  font-weight: 600;
  line-height: 1.5;
}

.exposed :global(svg) { display: inline; width: 12px; height: 12px; margin-right: 4px; vertical-align: -2px }
.arrival { flex: none; margin-left: 4px; padding: 1px 8px; border-radius: 99px; background: var(--muted); font-size: 0.75rem; line-height: 1.5 }
.notes { flex: none; margin-left: auto; padding-left: 8px }
.future { color: var(--muted-foreground); font-size: 0.75rem }
.joins { color: var(--ticked) }
.missed { padding: 2px 8px; border-radius: 99px; background: var(--for-now-wash); color: var(--for-now) }

.weight {
  flex: none;
  width: 8.5rem;
  font-size: 0.8125rem;
  font-variant-numeric: tabular-nums;
  text-align: right;
}

.weight small { color: var(--muted-foreground); font-size: inherit }
.scale { flex: none; width: 80px; margin-left: 8px }
.all { display: block; min-width: 3px; height: 8px; overflow: hidden; border-radius: 2px; background: var(--track) }
.backed-up { display: block; height: 100%; background: var(--ticked); transition: width 200ms }

@container (max-width: 620px) {
  .scale, .weight small { display: none }
  .weight { width: 4rem }
}

@container (max-width: 460px) {
  .notes, .kind, .arrival { display: none }
  .exposed { flex: none; min-width: 0; margin: 0; padding-inline: 5px }
  .exposed :global(svg) { margin-inline: 1px }
  .detail { position: absolute; width: 1px; overflow: hidden; clip-path: inset(50%) }
  .weight { width: auto; margin-left: auto }
}
