.fields { display: grid; grid-template-columns: repeat(auto-fit, minmax(9.5rem, 1fr)); gap: 10px }
.fields :is(input, select) { width: 100%; min-width: 0 }
figure { margin: 18px 0 0 }
figcaption { display: flex; justify-content: space-between; margin-top: 4px; color: var(--muted-foreground); font-size: 0.75rem }
.plot { position: relative; display: flex; align-items: end; gap: 2px; height: 11rem; border-bottom: 1px solid var(--border) }
.crowded { gap: 0 }
.night { display: flex; flex: 1; align-items: end; min-width: 0; border-radius: 2px 2px 0 0; transition: height 200ms }
.night, .later { background: color-mix(in srgb, var(--ticked) 38%, var(--card)) }
.first { width: 100%; background: var(--ticked) }
.over { background: color-mix(in srgb, var(--risk) 45%, var(--card)) }
.over .first { background: var(--risk) }
.limit { position: absolute; inset-inline: 0; border-top: 1.5px dashed var(--foreground); pointer-events: none }
.limit span { position: absolute; bottom: 2px; padding-right: 4px; background: var(--card); font-size: 0.75rem; font-weight: 600 }
dl { display: grid; grid-template-columns: 1fr; gap: 4px; margin: 0 }
dl div { display: flex; justify-content: space-between }
dt { color: inherit; font-weight: inherit }
dd { margin: 0; font-variant-numeric: tabular-nums }
.key { display: inline-block; width: 10px; height: 10px; margin-right: 8px; border-radius: 2px }
.sum { padding-top: 4px; border-top: 1px solid var(--border); font-weight: 650 }
