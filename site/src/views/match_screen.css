.match-day {
  display: grid;
  grid-template-columns: 19rem minmax(0, 1fr);
  gap: 1.5rem;
  align-items: start;
}

@media (width < 62rem) {
  .match-day { grid-template-columns: minmax(0, 1fr) }
}

.teams { display: grid; grid-template-columns: minmax(0, 1fr); gap: 1rem }
section.teams { outline: none; scroll-margin-top: 0.75rem }
.locks { margin-top: -0.4rem; font-size: 0.875rem; text-align: center }

.waiting {
  --mowing: 90deg;
  --jersey-size: clamp(3.2rem, 8vw, 5.5rem);
  display: grid;
  place-content: center;
  justify-items: center;
  gap: 1.25rem;
  min-height: clamp(17rem, 40vw, 30rem);
  padding: 1.5rem;
}

.line-up { font-size: clamp(1.5rem, 4vw, 2.6rem); font-weight: 800; line-height: 1.1; text-align: center }
.deal { height: 3.2rem; padding-inline: 2rem; border: 0; background: white; color: #14532d; font-size: 1.15rem; font-weight: 700 }

@media (width < 40rem) {
  .title-bar .row, .title-bar .row > :is(a, button) { flex-grow: 1 }
}
