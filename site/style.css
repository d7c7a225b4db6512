@import "stet/look";

@palette { color: #f5c04a; gray: cool }

.game {
  --background: #101a1f;
  --foreground: #fff7e2;
  --card: #19272e;
  --popover: #19272e;
  --muted: #24363f;
  --secondary: #24363f;
  --accent: #2b404b;
  --muted-foreground: #a9bcc2;
  --border: #2f444e;
  --input: #7d97a1;
  --primary: #ffd261;
  --primary-foreground: #241705;
  --wire: #e6eaed;
  --radius: 10px;
  --font-heading: "Iowan Old Style", "Palatino Linotype", Palatino, Georgia, "Liberation Serif", serif;

  display: grid;
  grid-template:
    "header side" auto
    "stage  side" 1fr
    "bench  side" auto / minmax(0, 1fr) clamp(21rem, 29vw, 30rem);
  gap: 0 1rem;
  min-height: 100dvh;
  padding: 1rem;
  background: radial-gradient(ellipse 45% 65% at 36% 42%, #24404a, transparent) var(--background);
}

/* The stage runs up behind the header. */
.game > header {
  grid-area: header;
  z-index: 1;
  display: flex;
  align-items: start;
  justify-content: space-between;
  gap: 0.5rem;
  pointer-events: none;
}

h1 { color: var(--primary) }

hgroup p { max-width: 13rem; line-height: 1.35 }

hgroup .label {
  margin-top: 0.4rem;
  color: var(--foreground);
  font: italic 1.05rem var(--font-heading);
}

.actions {
  display: grid;
  grid-template-columns: auto auto;
  gap: 0.4rem;
}

.actions button { pointer-events: auto }

/* It goes under the others, so that they stay put when it appears. */
.actions .share { grid-column: 2 }

.game .toggle[aria-pressed="true"] { background: var(--wire); color: var(--background) }

dialog h2 { font: 600 1.5rem var(--font-heading) }

.panel {
  display: flex;
  flex-direction: column;
  gap: 0.6rem;
  padding: 0.85rem 1rem 1rem;
  border: 1px solid var(--border);
  border-radius: 14px;
  background: var(--card);
}

.panel > header {
  display: flex;
  flex-wrap: wrap;
  align-items: center;
  gap: 0.5rem 1rem;
  min-height: 2rem;
}

.panel h2 { margin: 0; font: 600 1.2rem var(--font-heading) }

.sidebar {
  grid-area: side;
  display: flex;
  flex-direction: column;
  gap: 0.75rem;
}

/* src/draw/colors.stet gives the worms the same colors. */
.worm-alfie { --worm: rgb(250 100 82) }
.worm-bea { --worm: rgb(74 163 250) }
.worm-cleo { --worm: rgb(56 196 126) }
.worm-dot { --worm: rgb(170 126 246) }
.worm-ezra { --worm: rgb(255 160 210) }

.toasts { --toasts-inset: 8.5rem auto auto 1rem }

/* On a short, wide screen the slice would be tiny over the pairs, so it goes beside them. */
@media (height < 47rem) and (width >= 78rem) {
  .game {
    grid-template: "header plate bench" auto "stage plate pairs" 1fr / minmax(0, 1fr) 22rem 20rem;
    gap: 0.75rem;
  }

  /* After the melt, the wires get the room that the pairs don't need. */
  .game:not(.large-plate):has(.verdict.wired) { grid-template-rows: 1fr auto }

  .sidebar { display: contents }
  .sidebar > :first-child { grid-area: plate }
  .sidebar > :last-child { grid-area: pairs }
}

@media (width < 58rem) {
  .game {
    grid-template: "header" auto "stage" min(100vw + 1.5rem, 68vh) "bench" auto "side" 1fr / minmax(0, 1fr);
    padding: 0.75rem;
    background: radial-gradient(circle 22rem at 50% 18rem, #24404a, transparent) var(--background);
  }

  h1 { font-size: 1.5rem }
  hgroup p { max-width: none }
  .sidebar { flex-flow: row wrap; margin-top: 0.75rem }
  .game .sidebar > .panel { flex: 1 1 19rem; min-width: 0 }
}

/* An enlarged slice has a row to itself, or a column if that leaves room for the rest. */
@media (width >= 40rem) {
  .game.large-plate {
    grid-template: "header header" auto "stage pairs" 22rem "bench bench" auto "plate plate" 1fr / minmax(0, 1fr) 20rem;
    gap: 0.75rem;
  }

  .large-plate .sidebar { display: contents }
  .large-plate .sidebar > :first-child { grid-area: plate }
  .large-plate .sidebar > :last-child { grid-area: pairs }
}

@media (40rem <= width < 78rem) {
  .game.large-plate > .stage { grid-area: stage }
}

@media (width >= 78rem) {
  .game.large-plate {
    grid-template: "header header plate" auto "stage stage plate" 1fr "bench pairs plate" auto / minmax(0, 1fr) minmax(20rem, 1fr) 620px;
    padding-block: 0.25rem;
  }
}

@media (width < 36rem) {
  /* Only the icons fit, but a screen reader still gets the words. */
  .actions span { position: absolute; clip-path: inset(50%); width: 1px; overflow: hidden }
}
