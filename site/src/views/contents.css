p { margin: 0; color: var(--faded); }

ol, ul {
  display: grid;
  grid-template-columns: repeat(auto-fill, minmax(min(10rem, 45%), 1fr));
  gap: 0.5rem;
  margin: 0;
  padding: 0;
  list-style: none;
}

li { display: grid; margin: 0; }

.plain {
  display: grid;
  grid-template-columns: 1fr auto;
  align-content: start;
  align-items: center;
  gap: 0.2rem;
  width: 100%;
  padding: 0.6rem 0.7rem;
  border: 1px solid var(--edge);
  border-radius: 0.6rem;
  background: var(--night);
  line-height: 1.2;
  text-align: start;
  white-space: normal;
}

.plain:hover { background: var(--accent); }
.plain[aria-current] { border-color: var(--gold); }
small { color: var(--gold); }
strong { grid-column: span 2; font-weight: 500; overflow-wrap: anywhere; }
.used { grid-column: span 2; color: var(--water); font-size: 0.85rem; }

section { display: grid; gap: 0.5rem; }
h3 { margin: 0; color: var(--gold); font-size: 1.15rem; }
section > .row button { flex: 1 1 auto; }
section ul { grid-template-columns: repeat(auto-fill, minmax(min(15rem, 100%), 1fr)); }
section li { align-content: start; gap: 0.2rem; }
section li p { font-size: 0.85rem; }
textarea { max-height: 6rem; font-size: 0.8rem; word-break: break-all; }
