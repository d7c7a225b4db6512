.stage {
  grid-area: stage;
  position: relative;
}

canvas {
  position: absolute;
  inset: 0;
  width: 100%;
  height: 100%;
  border-radius: var(--radius);
  outline-offset: -2px;
  touch-action: none;
  cursor: grab;
}
