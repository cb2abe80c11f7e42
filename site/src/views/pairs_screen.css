.pairs { display: grid; grid-template-columns: minmax(0, 1fr); gap: 1.25rem; }
h1 { margin-bottom: 0.35rem; font-size: 2rem; }
h2 { font-size: 1.35rem; }
.about-risk { max-width: 48rem; margin: 0.3rem 0 1rem; }
header p { max-width: 48rem; }
.stopping { margin-top: 0.5rem; color: var(--unknown); font-weight: 600; }
.overview { display: grid; grid-template-columns: minmax(0, 1fr) 19rem; gap: 2rem; align-items: center; }

.legend { display: grid; gap: 1rem; }
.key { display: grid; grid-template-columns: auto 1fr; gap: 0 0.7rem; align-items: center; }
.key small { grid-column: 2; color: var(--muted-foreground); }
.swatch { width: 1.1rem; height: 1.1rem; border: 1px solid var(--edge, transparent); border-radius: 4px; background: var(--fill); print-color-adjust: exact; }
.standing { display: inline-flex; align-items: center; gap: 0.5rem; }

@media (max-width: 860px) {
  .overview { grid-template-columns: minmax(0, 1fr); }
}
