.stage {
  grid-area: header / stage / stage;
  position: relative;
}

canvas {
  position: absolute;
  inset: 0;
  width: 100%;
  height: 100%;
  border-radius: var(--radius);
  outline-color: var(--input);
  outline-offset: 4px;
  touch-action: none;
  cursor: grab;
}

.switches {
  position: absolute;
  display: grid;
  gap: 0.4rem;
  inset: auto auto 0.75rem 0;
}

.hint {
  position: absolute;
  inset: auto 0.25rem 0.75rem auto;
  color: var(--muted-foreground);
  max-width: 12.5rem;
  font-size: 0.85rem;
  line-height: 1.35;
  text-align: end;
  text-wrap: balance;
  pointer-events: none;
}

.pointing { cursor: pointer }

@media (width < 58rem) {
  .stage { grid-area: stage }
  canvas { height: calc(100% - 2rem) }
}
