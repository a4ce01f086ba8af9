.plain {
  display: grid;
  grid-template-columns: 1fr auto;
  align-content: start;
  align-items: center;
  gap: 0.2rem;
  width: 100%;
  padding: 0.6rem 0.7rem;
  border: 1px solid var(--edge);
  border-radius: 0.6rem;
  background: var(--night);
  line-height: 1.2;
  text-align: start;
  white-space: normal;
}

.plain:hover { background: var(--accent); }
.plain[aria-current] { border-color: var(--gold); }
small { color: var(--gold); }
strong { grid-column: span 2; font-weight: 500; overflow-wrap: anywhere; }
.used { grid-column: span 2; color: var(--water); font-size: 0.85rem; }
