.page { max-width: 88rem; margin: 0 auto; padding: 0.9rem 1.5rem 3rem; overflow-x: clip; background: none }

/* The verdict makes the stage taller. A browser would hold what's below it still, and push the hexagon up. */
.page.won { overflow-anchor: none }

.masthead, .table { display: grid; grid-template-columns: 18rem minmax(0, 1fr) minmax(19rem, 28%); gap: 1.5rem }
.masthead { grid-template-columns: auto minmax(0, 1fr) auto; gap: 0.8rem; align-items: center; margin-bottom: 1rem }
.masthead h1 { font-size: 1.35rem; font-weight: 400 }
.masthead em { color: var(--gold) }
.extras { display: flex; justify-content: end }

.guides { display: grid; gap: 1rem; align-content: start }
.guides :global(h2) { font-size: 1.1rem }

@media (width >= 72rem) {
  .extras button { padding-inline: 0.55rem }
}

/* A small laptop has no room for the icons beside the row of puzzles. */
@media (72rem <= width < 78rem) {
  .extras :global(svg) { display: none }
}

/* On a tablet, the hexagon and its guides share the top, with the brief below. */
@media (width < 72rem) {
  .masthead { grid-template-columns: 1fr auto; gap: 0.5rem }
  .masthead > :global(.picker) { grid-area: 2 / 1 / 3 / 3 }
  .table { grid-template-columns: minmax(0, 1fr) 19rem; gap: 0.8rem 1.5rem }
  .guides { grid-area: 2 / 2 / 5 / 3 }
}

/* On a phone there's one column, with the mirror straight after the buttons that it advises on. */
@media (width < 46rem) {
  .page { padding: 0.5rem 0.75rem 2rem }
  .masthead { margin-bottom: 0.5rem }
  .masthead h1 { font-size: 1.15rem }
  .extras span { display: none }
  .table { grid-template-columns: minmax(0, 1fr) }
  .guides { display: contents }
  .guides > :global(.mirror) { order: 2 }
  .guides > :global(.map) { order: 3 }
}

/* The narrowest phones have no room for the icons on the rows of buttons. */
@media (width < 23rem) {
  .table :global(button svg) { display: none }
}

@media print {
  .page:has(:global(.printout)) > :is(header, main) { display: none }
}
