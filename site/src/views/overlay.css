.overlay { width: min(42rem, 100vw - 1rem); border: 1px solid var(--gold); }
.stack { --gap: 0.7rem; }
h2 { margin: 0; color: var(--gold); font-size: 1.5rem; }
