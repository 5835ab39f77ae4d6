@import "stet/look";

@palette { color: #0f766e; gray: warm }

:root {
  --radius: 10px;
  --background: var(--card);
  --font-heading: Charter, "Bitstream Charter", "Iowan Old Style", Georgia, serif;

  /* Each color has one meaning: ticked, ticked for today only, and at risk. */
  --ticked: light-dark(#0f766e, #3fc1b0);
  --on-ticked: light-dark(#fff, #06231f);
  --for-now: light-dark(#9a5b00, #f0b54c);
  --for-now-wash: light-dark(#fdf1d6, #3a2c10);
  --risk: light-dark(#b4231c, #ff948a);
  --risk-wash: light-dark(#fdecea, #3c1a17);
  --desk: light-dark(#f5f2ec, #151412);
  --track: light-dark(#ddd8cf, #45413b);
}

html, body { background: var(--desk) }
h1, h2, h3 { font-family: var(--font-heading) }

.sheet {
  min-width: 0;
  background: var(--card);
  border: 1px solid var(--border);
  border-radius: 14px;
}
