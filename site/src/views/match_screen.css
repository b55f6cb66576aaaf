.match-day {
  display: grid;
  grid-template-columns: 19rem minmax(0, 1fr);
  gap: 1.5rem;
  align-items: start;
}

@media (width < 62rem) {
  .match-day { grid-template-columns: minmax(0, 1fr) }
}
