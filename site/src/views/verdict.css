.verdict {
  grid-area: bench;
  flex-flow: row wrap;
  align-items: center;
  justify-content: space-between;
  min-height: 7.5rem;
  padding-inline: 1.5rem;
}

.verdict h2 {
  color: var(--primary);
  font-size: 1.9rem;
}

p { font-size: 1rem }

.result { display: contents }

/* The buttons go under the score, which leaves the wires the panel's whole height. */
.wired .result { display: grid; flex: 1 1 19rem; gap: 0.6rem; max-width: 24rem }

@media (height < 47rem) and (width >= 78rem) {
  .verdict.wired { flex-flow: column; align-items: stretch }
  .wired .result { flex: none }
}
