.options { --gap: 0.4rem; }
.options :global(.chip) { background: var(--tint); color: var(--tone); }
