.tally { margin-block: 0; margin-inline-start: auto }

/* A warning takes the tally's place, so that nothing moves under the pointer. */
.warnings { flex: 1; margin-block: -0.5rem }
.tally:has(+ .warnings p:only-child) { display: none }

/* It stays in the page while it's empty, so that a screen reader hears it fill. */
.warnings:not(:has(p)) { position: absolute }
.warnings:has(p + p) { flex-basis: 100%; margin-block: 0 }

/* Under the flat slice, several would take its room, so they stand beside the panel instead. */
@media (width >= 58rem) and ((height >= 47rem) or (width < 78rem)) {
  header { position: relative }

  :global(.game:not(.large-plate)) .warnings:has(p + p) {
    position: absolute;
    inset: auto calc(100% + 2rem) 2.5rem auto;
    display: grid;
    gap: 0.4rem;
    width: min(12.5rem, 17vw);
    padding: 0.6rem;
    border: 1px solid var(--border);
    border-radius: var(--radius);
    background: var(--card);
    pointer-events: none;
  }
}

.warnings p {
  display: flex;
  align-items: center;
  gap: 0.4rem;
  margin: 0;
  color: #ffa598;
  font-size: 0.8rem;
  line-height: 1.2;
}

ul {
  display: grid;
  margin: 0 -0.4rem;
  padding: 0;
  list-style: none;
}

li {
  display: flex;
  align-items: center;
  gap: 0.25rem;
  height: 2.5rem;
  margin: 0;
  padding: 0 0.4rem;
  border-radius: var(--radius);
}

.chosen {
  background: color-mix(in srgb, var(--worm) 16%, transparent);
  box-shadow: inset 0 0 0 1px var(--worm);
}

.name {
  display: flex;
  flex: 1;
  justify-content: start;
  align-items: center;
  gap: 0.5rem;
  height: 100%;
  font-weight: 600;
}

.name small { color: var(--muted-foreground); font-weight: 400 }

.letter, .exit {
  display: grid;
  flex: none;
  place-items: center;
  width: 1.9rem;
  height: 1.9rem;
  font-weight: 700;
}

.letter { border-radius: 50% }
.exit { border-radius: 6px; background: var(--muted) }
.exit:enabled:hover { box-shadow: inset 0 0 0 2px var(--worm) }
.taken { background: none; color: var(--input); font-weight: 400 }

.letter, .exit[aria-pressed="true"] {
  background: var(--worm);
  color: var(--background);
}

.melt { width: 100%; height: 2.75rem; margin-top: auto }

.outcome { display: flex; align-items: center; gap: 0.4rem; font-weight: 600 }
.right { color: #8be3b2 }
.wrong { color: #ffa598 }

@media (height < 47rem) and (58rem <= width < 78rem) {
  li, .melt { height: 2rem }
}
