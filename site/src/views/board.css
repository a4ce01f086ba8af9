.board { position: relative; }

.squares { position: absolute; inset: var(--sky) 0 0; display: grid; grid-auto-rows: minmax(0, 1fr); }
[role="row"] { display: grid; grid-auto-flow: column; grid-auto-columns: minmax(0, 1fr); }
[role="gridcell"] { position: relative; }

button {
  position: absolute;
  inset: 0;
  width: 100%;
  height: 100%;
  min-width: 0;
  min-height: 0;
  padding: 0;
  border-radius: 14%;
  background: none;
  touch-action: manipulation;
}

@media (hover: hover) { button:hover { background: rgb(255 255 255 / 0.3); } }
button:focus-visible { outline: 3px solid #33307e; outline-offset: -3px; }
button.blamed { border: 3px dashed #c2263c; background: rgb(194 38 60 / 0.2); }
