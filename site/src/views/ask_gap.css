.answers { display: grid; grid-template-columns: repeat(auto-fill, minmax(min(16rem, 100%), 1fr)); gap: 0.5rem; }

.answer {
  display: grid;
  justify-content: start;
  gap: 0.1rem;
  padding: 0.75rem 1rem;
  border: 1px solid var(--border);
  border-radius: var(--radius);
  text-align: start;
}

.answer strong { color: var(--tone); }
.answer small { color: var(--muted-foreground); }
.answer:hover { border-color: var(--tone); background: var(--tint); }
