.brief, .intro, .scoreboard { display: grid; gap: 0.8rem; align-content: start }
.brief h2 { font-size: 1.7rem; line-height: 1.15; white-space: pre-wrap; overflow-wrap: anywhere }
.goal { color: var(--gold); font-size: 0.9rem; font-weight: 600 }
.blurb { color: var(--muted-foreground) }

.roster { display: grid; gap: 0.35rem; margin: 0; padding: 0; list-style: none }
.roster li { display: flex; gap: 0.55rem; align-items: center; margin: 0; padding: 0.35rem 0.6rem 0.35rem 0.35rem; border-radius: 0.7rem; background: #ffffff0d }
.roster :global(.emblem) { flex: none; width: 3.9rem }
.roster div { display: grid; flex: 1; line-height: 1.2 }
.roster small, .where { color: var(--muted-foreground); font-size: 0.78rem }
.home .where { color: var(--gold); font-weight: 600 }

.tally { display: flex; margin: 0.3rem 0 }
.tally div { flex: 1; text-align: center }
.tally dt { color: var(--muted-foreground); font-size: 0.8rem }
.tally dd { margin: 0; font: 2rem/1.1 var(--font-heading); font-variant-numeric: lining-nums }

.tools { display: flex; gap: 0.4rem }
.tools button { flex: 1; padding-inline: 0.4rem }

/* Without a column of its own, the brief's parts go above and below the hexagon. */
@media (width < 72rem) {
  .brief { display: contents }
  .intro { grid-column: 1 / -1; gap: 0.15rem; font-size: 0.9rem; text-align: center }
  .intro .note { display: none }
  .brief h2 { font-size: 1.3rem }
  .scoreboard { order: 1; grid-template-columns: 1fr 1.9fr; gap: 0.4rem; align-items: center }
  .roster { order: 4 }
  .tally { margin: 0 }
  .tally dd { font-size: 1.3rem }
}
