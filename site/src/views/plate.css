.plate { flex: 1 }
.plate > header { gap: 0.5rem }

.plate :global([role="tablist"]) {
  gap: 0.25rem;
  margin: 0 0 0 auto;
  padding: 0;
  border: 0;
  box-shadow: none;
}

.plate :global([role="tab"]) {
  justify-content: center;
  width: 1.75rem;
  height: 1.9rem;
  min-height: 0;
  padding: 0;
  border: 0;
  border-radius: 6px;
  background: var(--muted);
  box-shadow: none;
}

.plate :global([role="tab"][aria-selected="true"]) {
  background: var(--primary);
  color: var(--primary-foreground);
}

.study {
  display: flex;
  flex: 1;
  flex-direction: column;
  gap: 0.25rem;
  margin: 0;
  padding: 0;
}

.picture {
  position: relative;
  flex: 1;
  min-height: 11rem;
}

canvas {
  position: absolute;
  width: 100%;
  height: 100%;
}

.pointing { cursor: pointer }

.oval {
  position: absolute;
  width: 2.5rem;
  height: 2.5rem;
  border-radius: 50%;
  translate: -50% -50%;
  pointer-events: none;
}

.under {
  display: flex;
  align-items: center;
  gap: 0.5rem;
  height: 3.3rem;
}

.reading {
  margin: 0;
  flex: 1;
  color: var(--muted-foreground);
  font-size: 0.82rem;
  line-height: 1.3;
}

.legend { display: flex; flex-wrap: wrap; gap: 0 0.6rem; font-size: 0.75rem }

.legend ::before {
  content: "";
  display: inline-block;
  width: 0.9rem;
  margin-inline-end: 0.3rem;
  border-top: 2px dashed var(--primary);
  vertical-align: middle;
}

.legend .dotted::before { border-top-style: dotted }

@media (width < 58rem) {
  .picture { min-height: 18rem }
}

.buttons { display: grid; gap: 0.2rem }
.buttons button { height: 1.55rem; min-height: 0 }

/* A phone's slice is as wide as it can be already. */
@media (width < 40rem) {
  .enlarge { display: none }
}

/* With its margins, this holds a square slice of 480 pixels. */
@media (width >= 40rem) {
  .panel.enlarged { gap: 0; padding-block: 0.3rem }
  .enlarged .picture { min-height: 540px }
  .enlarged .under { height: 2.2rem }
  .enlarged .buttons { grid-auto-flow: column }
}
