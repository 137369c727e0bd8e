.stage { display: grid; gap: 0.3rem; justify-items: center; align-self: start; scroll-margin-block: 2px 0.4rem }

.moves { display: grid; grid-template-columns: repeat(3, 1fr); gap: 0.5rem; width: min(100%, 32rem) }
.moves button { display: grid; gap: 0.1rem; justify-items: center; height: auto; padding: 0.55rem 0.2rem }
.moves b { display: flex; gap: 0.45rem; align-items: center; font-size: 1.05rem }
.moves small { color: var(--muted-foreground); font-weight: normal }

/* There's room for two lines, so that the buttons don't move under the pointer. */
.commentary { display: grid; align-content: center; min-height: 2.9rem; line-height: 1.3; text-align: center }
#status { font: italic 1.1rem/1.3 var(--font-heading) }
#stranded { color: #ffb3a3 }
.hinted { box-shadow: 0 0 0 2px var(--gold), 0 0 1.2rem var(--gold) }

@media (forced-colors: active) {
  .moves .hinted { border: 3px dashed }
}

@media (width < 46rem) {
  #status { font-size: 1rem }
  .moves b { gap: 0.3rem; font-size: 0.9rem }
  .moves small { font-size: 0.75rem }
}
