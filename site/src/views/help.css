.help { width: 50rem }

h2 { outline: none }
.columns { --gap: 2rem; --column-width: 18rem }
ol { display: grid; gap: 0.6rem; padding-inline-start: 1.25rem }
strong { color: var(--primary) }
.wide-only p { margin-top: 0.5rem }
