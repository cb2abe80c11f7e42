.home {
  display: grid;
  grid-template-columns: minmax(0, 6fr) minmax(0, 5fr);
  gap: 3.5rem 4rem;
  align-items: center;
  align-content: center;
  min-height: 100dvh;
  max-width: 74rem;
  margin: 0 auto;
  padding: 2.5rem 1.5rem 4rem;
}

h1 { margin: 0.75rem 0 1.25rem; font-size: clamp(2.2rem, 4.6vw, 3.5rem); line-height: 1.06; }
h1 em { display: block; color: var(--primary-text); }
.lead { max-width: 33rem; margin-bottom: 2rem; font-size: 1.15rem; color: var(--muted-foreground); }

.start { display: flex; flex-flow: row wrap; align-items: end; gap: 0.6rem; margin-bottom: 1rem; }
.start label { flex: 1 1 14rem; }
.start button { align-self: end; }
.start input, .start button { min-height: 2.9rem; font-size: 1.05rem; }
.row { --gap: 1.5rem; }

.saved, .unreadable { grid-column: 1 / -1; }
.saved h2, .unreadable h2 { margin-bottom: 0.5rem; }
.saved a { font-weight: 600; overflow-wrap: anywhere; }

@media (max-width: 860px) {
  .home { grid-template-columns: minmax(0, 1fr); gap: 2.5rem; }
}
