p, ol, ul { margin: 0; line-height: 1.3; }
li + li { margin-top: 0.4rem; }
h3 { margin: 0; color: var(--gold); font-size: 1.15rem; }
b { color: var(--gold); }

.wide-only {
  columns: 3;
  padding-top: 0.7rem;
  border-top: 1px solid var(--edge);
  font-size: 0.85rem;
}
