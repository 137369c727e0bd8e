.workshop { width: min(64rem, 96vw); max-width: none; height: 54rem; padding: 1rem 1.2rem 0; overscroll-behavior: contain; scroll-padding-block: 0 6rem }
.workshop[open] { display: flex; flex-direction: column; gap: 0.5rem }
.workshop > *, .workshop > :global(svg) { flex: none; margin-block: 0 }
header { display: flex; align-items: center; justify-content: space-between }
h2 { font-size: 1.5rem }

.beginnings { display: flex; flex-wrap: wrap; gap: 0.4rem }
.beginnings select { flex: 0 1 20rem; min-width: 0 }
.copy { height: auto; white-space: normal; overflow-wrap: anywhere }

.toolbox, footer { z-index: 1; display: flex; flex-wrap: wrap; gap: 0.4rem 0.8rem; align-items: center; background: var(--popover) }
.toolbox { justify-content: space-between; padding-block: 0.4rem }
.implements { display: flex; gap: 0.4rem; justify-content: space-between }

.cast { display: grid; flex: 1 1 32rem; grid-template-columns: repeat(4, minmax(0, 1fr)); gap: 0.3rem }
.cast button { display: grid; grid-template-columns: auto 1fr; gap: 0 0.45rem; height: auto; padding: 0.3rem; border: 2px solid transparent; background: #ffffff0d; line-height: 1.2; text-align: start }
.cast [aria-pressed="true"] { border-color: var(--gold); background: var(--secondary) }
.cast :global(.emblem) { grid-row: span 2; width: 3.2rem; padding-inline: 0.2rem }
.cast small { color: var(--muted-foreground); font-size: 0.75rem; font-weight: normal }

.findings { min-height: 2.6rem }
.workshop > .naming { display: flex; gap: 0.6rem; align-items: center; margin-top: auto }
.naming input { flex: 0 1 24rem; min-width: 0 }

.workshop > footer { position: sticky; bottom: 0; gap: 0.4rem; margin: 0; padding: 0.6rem 0 0.9rem; border-top: 1px solid var(--border) }
#refusal { flex: 1 0 100%; color: #ffb3a3 }
#refusal span { display: block }
#refusal:empty { position: absolute }
#judgment { flex: 1; font: 700 1.3rem var(--font-heading); white-space: nowrap }
#judgment.playable { color: var(--gold) }

/* The verdict stays in sight while the strip scrolls, and so do the tools if that leaves it room. */
@media (height >= 30rem) {
  .workshop { scroll-padding-block: 8rem }
  .toolbox { position: sticky; top: -1rem }
}

@media (width < 46rem) {
  .workshop { width: 100vw; height: 100dvh; max-height: none; margin: 0; padding-inline: 0.6rem; border-radius: 0 }
  .beginnings select, .implements { flex: 1 0 100% }
  .copy { flex: 1 1 0; padding-inline: 0.3rem; font-size: 0.85rem }
  .implements button { padding-inline: 0.55rem }
  .cast button { grid-template-columns: 1fr; justify-items: center; padding: 0.25rem 0 }
  .cast :global(.emblem) { grid-row: auto; width: 2.7rem }
  .cast small { display: none }
  .workshop > footer { padding-block: 0.4rem }
  footer button :global(svg) { display: none }
  #judgment { font-size: 1.05rem }
}
