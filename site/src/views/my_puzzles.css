.my-puzzles { display: grid; gap: 0.6rem; margin-top: 2rem; padding-top: 1.5rem; border-top: 1px solid var(--border); outline: none; text-align: center }
h2 { font-size: 1.5rem }

ul { display: grid; grid-template-columns: repeat(auto-fit, minmax(min(100%, 19rem), 30rem)); gap: 0.5rem; justify-content: center; margin: 0; padding: 0; list-style: none }
li { display: flex; flex-wrap: wrap; gap: 0 0.3rem; justify-content: end; align-items: center; margin: 0; padding: 0.25rem 0.35rem 0.25rem 0.7rem; border-radius: 0.7rem; background: #ffffff0d }
li:has([aria-current="true"]) { outline: 1px solid var(--gold) }

.name { flex: 1 1 8rem; min-width: 0; min-height: 2.4rem; font: 600 1.05rem/1.2 var(--font-heading); text-align: start; white-space: pre-wrap; overflow-wrap: anywhere }
.name:hover, .name[aria-current="true"] { color: var(--gold) }
