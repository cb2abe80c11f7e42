.case {
  display: grid;
  grid-template-columns: 2rem minmax(0, 1fr);
  gap: 0.55rem 0.9rem;
  margin: 0;
  padding: 0.85rem 1rem;
  border: 1px solid var(--border);
  border-radius: var(--radius);
  background: var(--card);
  break-inside: avoid;
  print-color-adjust: exact;
  overflow-wrap: anywhere;
}

.case > :not(.number) { grid-column: 2; }

.number {
  display: grid;
  place-items: center;
  width: 2rem;
  height: 2rem;
  margin-top: 0.2rem;
  border: 1.5px solid var(--border);
  border-radius: 50%;
  font-size: 0.9rem;
  font-weight: 700;
  white-space: nowrap;
}

[data-outcome="passed"] .number { border-color: transparent; background: var(--accepted); color: var(--card); }
[data-outcome="failed"] .number { border-color: transparent; background: var(--rejected); color: var(--card); }
.case[data-outcome="passed"] { background: transparent; }
.case[data-outcome="failed"] { border-color: var(--rejected); }

dl { display: grid; grid-template-columns: repeat(auto-fill, minmax(6.4rem, 1fr)); gap: 0.4rem 0.75rem; margin: 0; }
dl div { display: block; }
dt { margin: 0; font-size: 0.8rem; font-weight: 400; color: var(--muted-foreground); }
dd { margin: 0; font-weight: 600; color: var(--foreground); white-space: pre-wrap; }
.absent dd { font-weight: 400; font-style: italic; color: var(--muted-foreground); }
.invalid dt, .invalid dd { color: var(--rejected); }

.verdict { display: flex; flex-wrap: wrap; align-items: center; gap: 0.4rem; }
.verdict p { flex: 1 1 14rem; font-size: 0.92rem; }
.gain { color: var(--muted-foreground); }
.mark:hover { background: var(--tint); color: var(--tone); }
.mark[aria-pressed="true"] { background: var(--tone); color: var(--card); }
.check-again { padding: 0.35rem 0.6rem; border-radius: 5px; background: var(--tint); color: var(--tone); font-size: 0.9rem; font-weight: 600; }
.suspects { font-size: 0.9rem; color: var(--muted-foreground); }
.suspects strong { color: var(--foreground); }

/* A field shows only as much of its text as fits on one line. */
.printed-note { display: none; }

@media print {
  .note { display: none; }
  .printed-note { display: block; font-style: italic; }
}
