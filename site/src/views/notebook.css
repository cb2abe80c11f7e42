.notebook { display: grid; grid-template-columns: minmax(0, 1fr); gap: 0.7rem; }
header { display: flex; align-items: center; justify-content: space-between; gap: 0.5rem; }
.later { margin-top: 0.5rem; padding-top: 1rem; border-top: 1px solid var(--border); }
h2 { font-size: 1.3rem; }
h3 { font: 600 0.97rem var(--font-sans); overflow-wrap: anywhere; }
h3 small { font-weight: 400; color: var(--muted-foreground); }
.link { font-size: 0.9rem; }
.condition { display: block; margin-bottom: 0.4rem; text-align: start; white-space: normal; overflow-wrap: anywhere; }
.lost { color: var(--unknown); }

.tags { display: flex; flex-wrap: wrap; gap: 0.3rem; margin: 0; padding: 0; list-style: none; }
.tags li { display: flex; align-items: center; gap: 0.25rem; margin: 0; }
.tags :global(svg) { flex: none; width: 0.85rem; height: 0.85rem; }
.gap { outline: 1px dashed var(--tone); outline-offset: -1px; }
.gap:focus-visible { outline: 2px solid var(--tone); }

.rule { font-size: 0.92rem; overflow-wrap: anywhere; }
.rule small { display: block; color: var(--muted-foreground); }
