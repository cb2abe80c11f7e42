@import "stet/look";

@palette { color: #0f6b62; gray: warm }

:root {
  --font-heading: "Iowan Old Style", Charter, "Palatino Linotype", Georgia, "Liberation Serif", serif;
  --font-size: 15px;
  --radius: 8px;
  --paper: light-dark(#f6f3ec, #141311);

  /* Each verdict has a color for text and lines, and a tint to put behind them. */
  --accepted: light-dark(#0f6b62, #63cfc0);
  --accepted-tint: light-dark(#e0f0ec, #14302d);
  --rejected: light-dark(#b03226, #ff9a8d);
  --rejected-tint: light-dark(#fbe7e3, #3b1c18);
  --unknown: light-dark(#875300, #f2bd5c);
  --unknown-tint: light-dark(#fdefcd, #382a0e);
  --unreachable: light-dark(#66615a, #aaa49b);
  --unreachable-tint: light-dark(#ece9e3, #2a2825);

  /* A case or a pair that isn't run yet, and that there's time for. */
  --planned: light-dark(#9fd2c9, #2f6b64);

  scroll-padding-top: 6rem;
}

:root, body { background: var(--paper); }
h1, h2, h3, p, form { margin: 0; }
h1, h2 { font-family: var(--font-heading); font-weight: 600; letter-spacing: -0.01em; }
[tabindex="-1"], [role="tabpanel"] { outline: none; }

[data-verdict="accepted"] { --tone: var(--accepted); --tint: var(--accepted-tint); }
[data-verdict="rejected"] { --tone: var(--rejected); --tint: var(--rejected-tint); }
[data-verdict="unknown"], [data-verdict="gap"] { --tone: var(--unknown); --tint: var(--unknown-tint); }
[data-verdict="unreachable"] { --tone: var(--unreachable); --tint: var(--unreachable-tint); }

[data-standing="run"] { --fill: var(--accepted); --ink: var(--card); }
[data-standing="planned"] { --fill: var(--planned); --ink: var(--foreground); }
[data-standing="out_of_time"] { --fill: var(--unknown-tint); --ink: var(--unknown); --edge: var(--unknown); }
[data-standing="impossible"] { --fill: var(--unreachable-tint); --ink: var(--unreachable); }
[data-standing="uncovered"] { --fill: var(--rejected); --ink: var(--card); }

.eyebrow {
  color: var(--primary-text);
  font-size: 0.78rem;
  font-weight: 700;
  letter-spacing: 0.09em;
  text-transform: uppercase;
  overflow-wrap: anywhere;
}

.two-columns {
  display: grid;
  grid-template-columns: minmax(0, 1fr) 24rem;
  gap: 2rem;
  align-items: start;
}

@media (max-width: 960px), print {
  .two-columns { grid-template-columns: minmax(0, 1fr); }
}

@media print {
  :root, body { background: none; }
}

.tag {
  padding: 0.1rem 0.5rem;
  border-radius: 5px;
  background: var(--tint);
  color: var(--tone);
  font-size: 0.85rem;
  font-weight: 500;
  overflow-wrap: anywhere;
}
