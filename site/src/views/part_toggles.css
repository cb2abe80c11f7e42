.toggles { display: flex; flex-wrap: wrap; gap: 0.35rem; }

.toggle {
  width: auto;
  padding: 0.25rem 0.7rem;
  border: 1px solid color-mix(in srgb, var(--tone) 40%, transparent);
  border-radius: 1rem;
  color: var(--tone);
  font-size: 0.92rem;
  white-space: normal;
  overflow-wrap: anywhere;
}

.toggle:hover { background: var(--tint); }
.toggle[aria-pressed="true"] { background: var(--tone); color: var(--card); }
