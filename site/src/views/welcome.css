.welcome {
  display: grid;
  grid-template-columns: repeat(auto-fit, minmax(min(100%, 24rem), 1fr));
  gap: clamp(1.5rem, 5vw, 3.5rem);
  align-items: center;
  width: min(100%, 68rem);
  margin: clamp(0rem, 5vw - 1rem, 4rem) auto;
}

.stack { --gap: 1.25rem }
h1 { font-size: clamp(2.1rem, 4.5vw, 3.4rem); line-height: 1.05; letter-spacing: -0.03em }
.lead { font-size: 1.15rem; color: var(--muted-foreground) }
.row > * { flex-grow: 1; height: 2.9rem; padding-inline: 1.25rem; font-weight: 650 }

.picture {
  --jersey-size: clamp(2rem, 4vw, 3.2rem);
  --mowing: 90deg;
  display: flex;
  justify-content: space-around;
  aspect-ratio: 3 / 2;
  padding: 1rem;
}

/* These are the halfway line and the center circle. */
.picture::before, .picture::after { content: ""; position: absolute; inset: 0.5rem; margin: auto }
.picture::before { width: 2px; background: var(--chalk) }
.picture::after { width: 18%; aspect-ratio: 1; border: 2px solid var(--chalk); border-radius: 50% }

.rank { display: flex; flex-direction: column; justify-content: space-around }

.steps {
  grid-column: 1 / -1;
  display: grid;
  grid-template-columns: repeat(auto-fit, minmax(14rem, 1fr));
  gap: 1.5rem;
  padding: 0;
  list-style: none;
  color: var(--muted-foreground);
}

.steps li { margin: 0; padding-top: 0.75rem; border-top: 3px solid var(--primary) }
.steps strong { display: block; font-size: 1.05rem; color: var(--foreground) }
