.blanks-notice { padding: 0.7rem 1rem; border-radius: var(--radius); background: var(--tint); overflow-wrap: anywhere; }
.blank { display: grid; grid-template-columns: minmax(0, 1fr); gap: 0.5rem; margin-top: 0.6rem; padding: 0.9rem 1rem; }
h3 { font: 600 1.15rem var(--font-heading); }
.row { --gap: 0.4rem; }
.row button { max-width: 100%; height: auto; white-space: normal; overflow-wrap: anywhere; }
.invalid { color: var(--rejected); }

@media print {
  .blanks-notice, .blank { display: none; }
}
