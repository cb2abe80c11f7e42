aside { padding: 0.9rem 1rem; border-radius: var(--radius); background: var(--tint); overflow-wrap: anywhere; }
aside strong { color: var(--tone); }
aside ul { margin: 0.4rem 0 0; }
