.stars { display: inline-flex; gap: 0.12em; color: #7b78ad; }
.stars span { display: grid; }
.stars :global(svg) { width: 1em; height: 1em; }
.earned :global(svg) { color: var(--gold); fill: var(--gold); }
