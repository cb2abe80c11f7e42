.scale label { width: 9rem; }
.range { gap: 0.5rem; padding-block: 0.3rem; min-height: 0; }
.range > div { display: block; flex: 1; overflow-wrap: anywhere; }

.range-form {
  display: grid;
  grid-template-columns: repeat(3, minmax(0, 1fr));
  align-items: end;
  gap: 0.75rem;
  max-width: none;
  padding: 1rem;
  border-radius: var(--radius);
  background: var(--paper);
}

.behavior { grid-column: span 2; }

@media (max-width: 600px) {
  .range-form { grid-template-columns: repeat(2, minmax(0, 1fr)); }
  .range-form > :nth-child(n + 3) { grid-column: span 2; }
}
