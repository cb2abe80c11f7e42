.risk { display: grid; grid-template-columns: minmax(0, 1fr) auto; gap: 0.2rem 1rem; align-items: center; overflow-wrap: anywhere; }
.risk :global(.toggles) { grid-column: 1 / -1; }
