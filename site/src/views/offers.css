.offers {
  display: grid;
  grid-template-columns: repeat(3, minmax(0, 1fr));
  gap: clamp(0.4rem, 1.2vw, 1rem);
  overflow: visible;
  border: 0;
  box-shadow: none;
}

.offers :global([role="tab"]) {
  align-items: start;
  justify-content: start;
  height: auto;
  margin: 0;
  padding: 0.7rem clamp(0.5rem, 1.2vw, 1rem);
  border: 1px solid var(--border);
  border-radius: 0.9rem;
  background: var(--card);
  color: var(--foreground);
  text-align: start;
  white-space: normal;
}

.offers :global([role="tab"]:hover) { border-color: var(--primary) }
.offers :global([aria-selected="true"]) { border-color: var(--primary); box-shadow: 0 0 0 2px var(--primary) }

.offer { display: grid; gap: 0.2rem; line-height: 1.25 }
.letter { font-size: 0.75rem; font-weight: 800; letter-spacing: 0.08em; text-transform: uppercase; color: var(--primary-text) }
small { font-size: clamp(0.72rem, 2vw, 0.85rem); font-weight: 400; color: var(--muted-foreground) }

.verdict { display: flex; flex-wrap: wrap; align-items: baseline; gap: 0 0.5rem }
.verdict strong { font-size: clamp(1rem, 2vw, 1.35rem); font-weight: 750 }
.verdict span { font-size: 0.875rem; font-weight: 400 }
.uneven { color: light-dark(#b4410c, #fdba74) }
