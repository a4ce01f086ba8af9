section { display: grid; gap: 0.5rem; }
h3 { margin: 0; color: var(--gold); font-size: 1.15rem; }
p { margin: 0; color: var(--faded); }
ul { --tile-width: min(15rem, 100%); }
li { align-content: start; gap: 0.2rem; }
