.options { --gap: 0.4rem; }
