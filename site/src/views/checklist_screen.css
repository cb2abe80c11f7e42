.main-column { display: grid; grid-template-columns: minmax(0, 1fr); gap: 1.25rem; }
header { display: grid; gap: 0.35rem; }
h1 { font-size: 2rem; overflow-wrap: anywhere; }
h2 { font-size: 1.35rem; }
section { margin-top: 1rem; overflow-wrap: anywhere; }
.tally { font-weight: 600; }
.unfinished { padding: 0.7rem 1rem; border-radius: var(--radius); background: var(--tint); }
.cases { display: grid; grid-template-columns: minmax(0, 1fr); gap: 0.6rem; margin: 0; padding: 0; list-style: none; }

.stop-line { display: flex; align-items: center; gap: 0.75rem; margin: 0.5rem 0; color: var(--unknown); font-weight: 600; text-align: center; }
.stop-line::before, .stop-line::after { content: ""; flex: 1; border-top: 2px dashed; }

.list { margin: 0.4rem 0 0; }
.loose-ends span { flex: 1; }

@media print {
  button { display: none; }
}
