.choices { display: grid; gap: 0.5rem }

.choice {
  display: flex;
  align-items: center;
  justify-content: start;
  gap: 1rem;
  width: 100%;
  padding: 0.75rem;
  border-radius: var(--radius);
  background: var(--muted);
  text-align: start;
  white-space: normal;
}

.choice:hover { box-shadow: inset 0 0 0 2px var(--primary) }

svg { flex: none; width: 3.75rem; height: 3.75rem }
rect { fill: var(--primary) }
path { fill: none; stroke: #5c3510; stroke-width: 5 }

.words { display: grid }
strong { font: 600 1.1rem var(--font-heading) }
.record { font-size: 0.8rem }
