.primer {
  display: grid;
  flex: 1;
  place-content: center;
  gap: 1rem;
  color: var(--muted-foreground);
  text-align: center;
  text-wrap: balance;
}

.examples {
  display: grid;
  grid-template-columns: repeat(3, minmax(0, 6.25rem));
  justify-content: center;
  gap: 0.75rem;
}

figure { margin: 0 }
figcaption { margin: 0; font-size: 0.75rem }

.tunnel { stroke: #b06a16; stroke-width: 26; stroke-linecap: round }
.knife { stroke: #a0e8ff; stroke-width: 2 }
.guide { stroke: #a9bcc2; stroke-dasharray: 2 3 }
.cheese { fill: var(--primary) }
.hollow { fill: #341c0a }
