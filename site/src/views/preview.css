.preview { display: grid; grid-template-columns: minmax(0, 1fr); gap: 0.75rem; margin: 0; padding: 0; list-style: none; }
.card { display: grid; grid-template-columns: minmax(0, 1fr); gap: 0.4rem; margin: 0; padding: 1.2rem 1.4rem; }
h2 { font-size: 1.35rem; }
.card :global(.line) { margin: 0.4rem 0 -0.5rem; }
