ul {
  display: grid;
  grid-template-columns: repeat(3, 1fr);
  margin: 0;
  padding: 0.2rem 0 0;
  border-top: 1px solid var(--edge);
  list-style: none;
}

li { display: grid; justify-items: center; margin: 0; line-height: 1.2; }
b { font-size: 0.9rem; }
small { color: var(--faded); }
