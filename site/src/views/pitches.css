.pitches {
  display: grid;
  grid-template-columns: repeat(2, minmax(0, 1fr));
  gap: 1rem clamp(0.4rem, 1.2vw, 1rem);
}

@media (width >= 40rem) {
  .of-3 { grid-template-columns: repeat(3, minmax(0, 1fr)) }
  .of-4 { grid-template-columns: repeat(4, minmax(0, 1fr)) }
}

/* The pitches share their rows, so a line that wraps on one stays level with the rest. */
.pitch, .turf { display: grid; grid-template: subgrid / minmax(0, 1fr); gap: 0 }
.pitch { grid-row: span 5; border-radius: 1rem; user-select: none }
.target { box-shadow: 0 0 0 2px var(--background), 0 0 0 5px var(--primary) }
.turf { grid-row: span 4; padding: 0.75rem; border-radius: 0 0 1rem 1rem }

header {
  display: flex;
  align-items: center;
  justify-content: space-between;
  padding: 0.45rem clamp(0.6rem, 1.2vw, 1rem);
  border-radius: 1rem 1rem 0 0;
  box-shadow: inset 0 0 0 1px #8884;
  background: var(--shirt);
  color: var(--on-shirt);
}

.shirt-menu { display: flex; align-items: center; gap: 0.2rem; width: auto; font-size: 1.15rem; font-weight: 750 }
.head-count { font-size: 0.85rem }

/* These are half of the center circle, and the penalty area. */
.turf::before, .turf::after { content: ""; position: absolute; margin: auto; border: 2px solid var(--chalk) }
.turf::before { inset: 0.4rem 0 auto; width: 6rem; height: 3rem; border-top: 0; border-radius: 0 0 3rem 3rem }
.turf::after { inset: auto 0 0.4rem; width: 55%; height: 4.4rem; border-bottom: 0 }

.line {
  z-index: 1;
  display: flex;
  flex-wrap: wrap;
  place-content: center space-evenly;
  gap: 0.3rem;
  min-height: 3rem;
  margin: 0;
  padding: 0.5rem 0;
  list-style: none;
}

.no-keeper { max-width: 50%; font-size: 0.8rem; line-height: 1.2; text-align: center }
