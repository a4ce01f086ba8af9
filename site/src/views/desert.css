canvas {
  display: block;
  width: 100%;
  cursor: grab;
  touch-action: pinch-zoom;
  user-select: none;
  border-radius: 9px;
  aspect-ratio: 800 / 760;
}

#prediction {
  position: absolute;
  inset: 0.8rem 0.8rem auto;
  width: fit-content;
  margin: 0 auto;
  padding: 0.3rem 0.9rem;
  border-radius: 1rem;
  background: rgb(23 22 58 / 0.88);
  line-height: 1.25;
  text-align: center;
  text-wrap: balance;
  pointer-events: none;
}
