.choices { display: grid; gap: 0.5rem }

.choice {
  display: flex;
  align-items: center;
  justify-content: start;
  gap: 1rem;
  width: 100%;
  padding: 0.75rem;
  border-radius: var(--radius);
  background: var(--muted);
  text-align: start;
  white-space: normal;
}

.choice:hover { box-shadow: inset 0 0 0 2px var(--primary) }

svg { flex: none; width: 3.75rem; height: 3.75rem }
rect { fill: var(--primary) }
path { fill: none; stroke: #5c3510; stroke-width: 5 }

.words { display: grid }
strong { font: 600 1.1rem var(--font-heading) }
.record { font-size: 0.8rem }

/* Only the rounds scroll, unless the window is too short to show a few of them. */
.counter { display: flex; flex-direction: column }
.counter > * { flex: none }

.counter > .unfinished {
  display: grid;
  grid-template-columns: repeat(auto-fill, minmax(8.25rem, 1fr));
  grid-auto-rows: max-content;
  gap: 0.4rem;
  max-height: 13rem;
  margin: -0.75rem -0.25rem 0;
  padding: 0.25rem;
  overflow-y: auto;
}

@media (height >= 45rem), (height >= 37rem) and (width >= 30rem) {
  .counter > .unfinished { flex: 0 1 auto; min-height: 2.5rem }
}
