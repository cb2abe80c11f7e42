.kinds { display: grid; grid-template-columns: repeat(auto-fit, minmax(min(16rem, 100%), 1fr)); gap: 0.5rem; }
.kind { padding: 0.75rem 0.9rem; border: 1px solid var(--border); border-radius: var(--radius); cursor: pointer; }
.kind:has(:checked) { border-color: var(--primary); background: var(--accepted-tint); }
.kind span { display: grid; }
.kind small { font-weight: 400; color: var(--muted-foreground); }
