.stage { display: grid; gap: 0.75rem; justify-items: center; align-content: start }

.moves { display: grid; grid-template-columns: repeat(3, 1fr); gap: 0.5rem; width: min(100%, 32rem) }
.moves button { display: grid; gap: 0.1rem; justify-items: center; height: auto; padding: 0.55rem 0.2rem }
.moves b { display: flex; gap: 0.45rem; align-items: center; font-size: 1.05rem }
.moves small { color: var(--muted-foreground); font-weight: normal }

#status { min-height: 1.5em; font: italic 1.15rem/1.3 var(--font-heading); text-align: center }
#stranded { color: #ffb3a3; text-align: center }
.hinted { box-shadow: 0 0 0 2px var(--gold), 0 0 1.2rem var(--gold) }
