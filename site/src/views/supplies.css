dl {
  display: flex;
  justify-content: space-between;
  margin: 0;
  padding: 0.4rem 0.2rem;
  border-block: 1px solid var(--edge);
}

dt { color: var(--faded); font-size: 0.7rem; letter-spacing: 0.12em; text-transform: uppercase; }
dd { margin: 0; font-size: 1.4rem; line-height: 1.2; font-variant-numeric: lining-nums; }
small { font-size: 0.9rem; }
#water { display: flex; padding-top: 0.15rem; }

.skin { display: grid; color: #7b78ad; }
.skin.full { color: var(--water); }
.skin :global(svg) { width: 1.35rem; height: 1.35rem; fill: transparent; transition: fill 0.5s; }
.skin.full :global(svg) { fill: var(--water); }

@media (max-width: 52rem), (max-height: 34rem) {
  dl { padding-block: 0; border: none; line-height: 1.2; }
  dd { font-size: 1.2rem; }
  #water { padding-top: 0; }
}
