/* The rows scroll, and the number, the takings and the button stay in sight. */
dialog[open] { display: flex; flex-direction: column; gap: clamp(0.4rem, 1.5vmin, 0.8rem) }
dialog { width: fit-content; min-width: min(34rem, 96vw); max-width: 96vw; max-height: 96dvh; padding: clamp(0.6rem, 2.5vmin, 1.25rem) }
dialog > * { margin: 0 }

h2 { text-align: center; outline: none }

dialog :global(.rows) { min-height: 0; margin: 0; overflow-y: auto }
dialog :global(.rows tr) { --row-background: var(--cream) }
dialog :global(.rows th) { background: var(--cream) }

/* On a phone each row is a card, and its plates get a line of their own. */
dialog :global(.rows td:last-child) { flex-basis: 100%; grid-column: 1 / -1 }

ul { --face: clamp(2.6rem, 6.5vmin, 3.4rem); display: flex; flex-wrap: wrap; gap: 0.25rem; margin: 0; padding: 0; list-style: none }
li { display: grid; align-content: start; gap: 0.2rem; width: clamp(8.4rem, 12vw, 9.6rem); min-width: min-content; margin: 0; padding: 0.25rem 0.1rem; border: 2px solid #5b8fc4; border-radius: 12px; background: #eef4f8; text-align: center }
li > b { display: grid; font-size: 0.85rem; line-height: 1.2 }
li small { font-size: 0.75rem; font-weight: 400 }
.sides { display: grid; grid-template-columns: 1fr 1fr; gap: 0.75rem }
.sides :global(figcaption small) { display: none }
.sides :global(figcaption b) { font-size: 0.7rem }
.dropped { margin: 0; color: var(--red); font: 700 1.1rem var(--font-heading) }
.complaint { color: var(--red) }

footer { display: flex; flex-flow: row nowrap; align-items: center; justify-content: space-between; gap: 1rem }
footer p { margin: 0; line-height: 1.2 }
footer b { display: block; font: 700 1.35rem var(--font-heading) }

@media (max-width: 600px) {
  li { width: calc(50% - 0.25rem) }
}

/* This keeps three plates on one line, on a phone that's on its side. */
@media (min-width: 700px) and (max-height: 520px) {
  dialog :global(.rows tr > :last-child) { padding-inline-start: 0.5rem }
}
