.bench { grid-area: bench; container-type: inline-size }

fieldset {
  min-width: 0;
  margin: 0;
  padding: 0;
  border: 0;
}

.presets {
  display: flex;
  flex-direction: row;
  align-items: center;
  gap: 0.25rem;
}

.supply {
  display: flex;
  align-items: center;
  gap: 0.25rem;
  margin-inline-start: auto;
  font-variant-numeric: tabular-nums;
}

.supply :last-child { margin-inline-start: 0.4rem }

.wedge {
  width: 0.5rem;
  height: 1.1rem;
  border-radius: 2px;
  background: var(--primary);
  transform: skewY(-22deg);
  transition: background 0.4s;
}

.wedge.used { background: var(--border) }

.controls {
  display: grid;
  grid-template-columns: repeat(3, minmax(0, 1fr)) 10.5rem;
  align-items: end;
  gap: 0.75rem 1.25rem;
}

label { gap: 0.1rem }
input { width: 100%; min-width: 0 }

.caption {
  display: flex;
  justify-content: space-between;
}

.setting {
  color: var(--muted-foreground);
  font-variant-numeric: tabular-nums;
}

.cut { height: 2.75rem }

@container (width < 31.5rem) {
  .controls { grid-template-columns: repeat(3, minmax(0, 1fr)) }
  .cut { grid-column: 1 / -1; width: 100% }
  .presets { order: 1 }
}
