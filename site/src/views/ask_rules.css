.builder { gap: 0.6rem; max-width: none; }
.input-row { display: grid; grid-template-columns: 9rem minmax(0, 1fr); gap: 0.25rem 1rem; align-items: baseline; overflow-wrap: anywhere; }

.sentence {
  margin-top: 0.6rem;
  padding: 0.9rem 1rem;
  border-radius: var(--radius);
  background: var(--paper);
  font: 1.15rem / 1.4 var(--font-heading);
}

.reason { display: flex; flex-wrap: wrap; align-items: end; gap: 0.6rem; }
.reason label { flex: 1 1 14rem; }
.rules li > div { display: grid; flex: 1; }

@media (max-width: 600px) {
  .input-row { grid-template-columns: minmax(0, 1fr); }
}
