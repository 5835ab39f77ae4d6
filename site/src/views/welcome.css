.welcome {
  display: grid;
  grid-template-columns: repeat(auto-fit, minmax(min(100%, 27rem), 1fr));
  align-items: start;
  gap: 32px 56px;
  max-width: 1180px;
  margin: 0 auto;
  padding: clamp(24px, 13vh, 140px) 20px 40px;
}

.pitch { display: grid; justify-items: start; gap: 20px }
h1 { display: flex; align-items: center; gap: 12px; margin: 0; font-size: clamp(1.7rem, 4vw, 2.7rem) }
h1 :global(svg) { color: var(--ticked) }
h2, p { margin: 0 }
.lead { font-family: var(--font-heading); font-size: 1.4rem; line-height: 1.35 }
.start { display: grid; grid-template-columns: minmax(0, 1fr); gap: 8px; padding: 24px }
.start h2 { font-size: 1.35rem }
.pair { display: grid; grid-template-columns: repeat(auto-fit, minmax(14rem, 1fr)); gap: 12px; width: 100% }
figure { display: grid; gap: 8px; margin: 0; padding: 14px }
figcaption { margin: 0; color: var(--muted-foreground); font-size: 0.8125rem }
figure div { display: flex; align-items: center; gap: 8px }
.child { padding-left: 22px }
.later { margin: -4px -6px; padding: 4px 8px 4px 28px; border-radius: 6px; background: color-mix(in srgb, var(--ticked) 11%, transparent) }
.later small { margin-left: auto; color: var(--ticked); font-weight: 600 }
.lost { background: var(--risk-wash) }
.lost small { color: var(--risk) }

@media (prefers-reduced-motion: no-preference) {
  .later { animation: arrive 600ms 500ms backwards }
}

@keyframes arrive {
  from { opacity: 0; translate: 0 -8px }
}

@media (max-width: 600px) {
  .welcome { padding-top: 24px }
}
