.panel.wires {
  grid-area: bench;
  flex-flow: row wrap;
  gap: 0.6rem 1.25rem;
}

.tools {
  display: flex;
  flex: 1 1 27rem;
  flex-wrap: wrap;
  align-content: space-between;
  align-items: center;
  gap: 0.5rem;
  min-width: 0;
}

header {
  display: flex;
  flex-wrap: wrap;
  align-items: baseline;
  justify-content: space-between;
  gap: 0 0.5rem;
  width: 100%;
}

select { flex: 1 1 9rem; width: auto; min-width: 0 }
.primary { flex: 1 1 8rem }

p, .pushed { margin: 0; font-size: 0.85rem; line-height: 1.3 }

/* Its size ignores what's in it, so that a new wire doesn't move the cheese or the button. */
.offer, .pushed { flex: 1 1 17rem; align-self: stretch; min-height: 5.5rem; contain: size }
.offer { align-content: center }

.pushed { padding: 0; overflow-y: auto; list-style: none }
li { margin: 0 }

li button {
  display: block;
  width: 100%;
  padding: 0.25rem 0.5rem;
  border-radius: 6px;
  outline-offset: -2px;
  text-align: start;
  white-space: normal;
}

li button:hover { background: var(--muted) }
li button[aria-pressed="true"] { background: var(--accent); box-shadow: inset 0 0 0 1px var(--wire) }

.used {
  --line: 1.625rem;

  display: grid;
  flex: 1;
  min-width: 14rem;
  align-self: stretch;
  grid-template-rows: auto minmax(calc(4 * var(--line)), 1fr);
}

h3 { margin: 0; padding-inline: 0.5rem; font: 600 1.2rem / 1.5rem var(--font-heading) }

/* It takes all the room that there is for whole lines. */
.used .pushed { height: round(down, 100%, var(--line)); min-height: 0; line-height: var(--line) }
.used li button { padding-block: 0; line-height: inherit }
