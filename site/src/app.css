.page { max-width: 84rem; margin: 0 auto; padding: 0.9rem 1.5rem 3rem; background: none }

.masthead { display: flex; flex-wrap: wrap; gap: 0.5rem 1.5rem; align-items: center; justify-content: space-between; margin-bottom: 1rem }
.masthead h1 { font-size: 1.45rem; font-weight: 400 }
.masthead em { color: var(--gold) }

.table {
  display: grid;
  grid-template: "brief stage guides" / 18rem minmax(0, 1fr) minmax(19rem, 29%);
  gap: 1.5rem;
}

.table > :global(.stage) { grid-area: stage }
.table > :global(.brief) { grid-area: brief }
.guides { display: grid; grid-area: guides; gap: 1rem; align-content: start }
.guides :global(h2) { font-size: 1.1rem }

@media print {
  .page:has(:global(.printout)) > :is(header, main) { display: none }
}
