.turnout strong { font-size: 1.15rem; color: var(--primary-text) }

.ticks {
  display: grid;
  grid-template-columns: repeat(auto-fill, minmax(6.4rem, 1fr));
  gap: 0.3rem;
}

.long-names { grid-template-columns: repeat(auto-fill, minmax(8.2rem, 1fr)) }

.tick {
  display: flex;
  align-items: center;
  gap: 0.45rem;
  width: auto;
  min-height: 2.5rem;
  margin: 0;
  padding: 0.2rem 0.5rem;
  border: 1px solid var(--border);
  border-radius: 0.5rem;
  color: var(--muted-foreground);
  cursor: pointer;
  user-select: none;
}

.tick:has(:checked) {
  border-color: transparent;
  background: color-mix(in oklab, var(--primary) 13%, var(--card));
  color: var(--foreground);
}

.tick:hover { border-color: var(--primary) }
.tick input { flex: none; margin: 0 }
.name { flex: 1; line-height: 1.15; overflow-wrap: anywhere }
.keeper { font-size: 0.65rem; font-weight: 800 }
footer { --gap: 0.25rem }
