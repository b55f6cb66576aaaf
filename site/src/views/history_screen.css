.sheet { outline: none }

.pairs { display: grid; grid-template-columns: repeat(auto-fill, minmax(15rem, 1fr)); gap: 0.5rem; margin: 0; padding: 0 }

.pairs li {
  display: flex;
  align-items: center;
  justify-content: space-between;
  gap: 0.5rem;
  margin: 0;
  padding: 0.5rem 0.75rem;
  border-radius: 0.6rem;
  background: color-mix(in oklab, var(--primary) 9%, var(--card));
  overflow-wrap: anywhere;
}

.pairs .badge { flex: none; background: var(--card) }
.past-side { display: grid; grid-template-columns: auto 3.6rem 1fr; gap: 0.5rem; overflow-wrap: anywhere }
