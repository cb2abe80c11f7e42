.bar {
  position: sticky;
  top: 0;
  z-index: 5;
  display: grid;
  grid-template-columns: minmax(0, 1fr) auto minmax(0, 1fr);
  align-items: center;
  gap: 0 1rem;
  padding: 0 1rem;
  border-bottom: 1px solid var(--border);
  background: var(--card);
}

.name, .tools { display: flex; align-items: center; gap: 0.25rem; min-height: 3.5rem; }
.tools { justify-content: end; }

.name input {
  min-width: 0;
  border-color: transparent;
  background: none;
  box-shadow: none;
  font: 600 1.25rem var(--font-heading);
  text-overflow: ellipsis;
}

.name input:hover { border-color: var(--border); }
.screens { align-self: stretch; border: 0; box-shadow: none; }
main { max-width: 80rem; margin: 0 auto; padding: 2rem 1.5rem 5rem; }

@media (max-width: 720px) {
  .bar { position: static; grid-template-columns: minmax(0, 1fr) auto; padding: 0 0.5rem; }
  .screens { grid-area: 2 / 1 / auto / -1; justify-content: space-around; }
  main { padding: 1rem 0.75rem 4rem; }
}

@media print {
  .bar { display: none; }
  main { padding: 0; }
}
