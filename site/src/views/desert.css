canvas {
  display: block;
  width: 100%;
  cursor: grab;
  touch-action: pinch-zoom;
  user-select: none;
  border-radius: 9px;
  aspect-ratio: 800 / 760;
}
