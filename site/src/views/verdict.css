.verdict {
  grid-area: bench;
  flex-flow: row wrap;
  align-items: center;
  justify-content: space-between;
  min-height: 7.5rem;
  padding-inline: 1.5rem;
}

.verdict h2 {
  color: var(--primary);
  font-size: 1.9rem;
}

p { font-size: 1rem }
