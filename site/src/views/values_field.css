.chip { height: auto; background: var(--tint); color: var(--tone); }
.chip .plain { flex: 0 1 auto; min-width: 0; text-align: start; white-space: pre-wrap; overflow-wrap: anywhere; }
