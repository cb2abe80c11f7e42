.question { display: grid; grid-template-columns: minmax(0, 1fr); gap: 1.5rem; padding: clamp(1.1rem, 3vw, 2.25rem); animation: arrive 0.25s ease-out; }
header { display: block; }
h1 { margin: 0.4rem 0 0.6rem; font-size: clamp(1.5rem, 3vw, 2.1rem); line-height: 1.15; overflow-wrap: anywhere; }
.hint { max-width: 38rem; color: var(--muted-foreground); }
footer { display: flex; justify-content: end; padding-top: 1.25rem; border-top: 1px solid var(--border); }

@keyframes arrive { from { opacity: 0; translate: 0 0.5rem; } }
@media (prefers-reduced-motion: reduce) { .question { animation: none; } }
