.unrolled {
  display: grid;
  gap: 0.5rem;
  justify-items: center;
  margin-top: 2rem;
  padding-top: 1.5rem;
  border-top: 1px solid var(--border);
  text-align: center;
}

.unrolled h2 { font-size: 1.5rem }
.note { max-width: 36rem }
.scroller { width: 100%; overflow-x: auto }
.scroller > div { margin: 0 auto }
