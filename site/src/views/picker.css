.picker { display: grid; gap: 0.6rem; }
.input-row { display: grid; grid-template-columns: 9rem minmax(0, 1fr); gap: 0.25rem 1rem; align-items: baseline; overflow-wrap: anywhere; }

.sentence {
  margin-top: 0.6rem;
  padding: 0.9rem 1rem;
  border-radius: var(--radius);
  background: var(--paper);
  font: 1.15rem / 1.4 var(--font-heading);
}

@media (max-width: 600px) {
  .input-row { grid-template-columns: minmax(0, 1fr); }
}
