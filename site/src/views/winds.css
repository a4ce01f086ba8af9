.winds {
  --row: clamp(2.5rem, 14dvh - 2.8rem, 5.4rem);
  display: grid;
  grid-template: ". north ." "west bag east" ". south ." / 1fr 1fr 1fr;
  gap: 0.25rem;
  align-items: center;
}

.bag { grid-area: bag; height: var(--row); justify-self: center; }
.to-north { grid-area: north; }
.to-east { grid-area: east; --turn: 90deg; }
.to-south { grid-area: south; --turn: 180deg; }
.to-west { grid-area: west; --turn: 270deg; }

button {
  display: grid;
  grid-template-columns: auto auto;
  gap: 0 0.35rem;
  place-content: center;
  height: var(--row);
  padding: 0;
  border-radius: 0.8rem;
  background: linear-gradient(#fbefd5, #efd7a5);
  box-shadow: 0 3px 0 #a67b3e;
  color: var(--night);
  line-height: 1.1;
  text-align: start;
  user-select: none;
  touch-action: manipulation;
  transition: background 0.15s, translate 0.1s, opacity 0.2s;
}

button.aimed:enabled { background: linear-gradient(#fff, #cfeaff); }
button:active { translate: 0 2px; }
button:disabled { opacity: 0.3; }
strong { text-transform: capitalize; }
small { color: #57476a; }

.arrow {
  grid-row: span 2;
  display: grid;
  align-self: center;
  rotate: var(--turn, 0deg);
  color: #3b47a8;
}

.arrow :global(svg) { width: 1.6rem; height: 1.6rem; }

/* On a phone the winds share one row, so that they stay in sight with the desert. */
@media (max-width: 52rem), (max-height: 34rem) {
  .winds { grid-template: "west north south east" / 1fr 1fr 1fr 1fr; }
  .bag { display: none; }
  button { height: 2.8rem; column-gap: 0.1rem; }
}
