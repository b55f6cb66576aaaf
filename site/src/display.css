.display {
  display: grid;
  grid-template: auto 1fr / minmax(0, 1fr);
  gap: 0.5rem;
  min-height: 100dvh;
  padding: 0.5rem;
  background: #0e1411;
}

header { display: flex; justify-content: space-between }
.not-yet { place-self: center; font-size: clamp(1.5rem, 4vw, 3rem); font-weight: 700; text-align: center }

.lineups { display: grid; grid-template-columns: repeat(2, minmax(0, 1fr)); gap: 0.5rem }

@media (width >= 44rem) {
  .of-3 { grid-template-columns: repeat(3, minmax(0, 1fr)) }
  .of-4 { grid-template-columns: repeat(4, minmax(0, 1fr)) }
}

.lineup {
  --jersey-edge: currentColor;
  --jersey-size: 1.15em;
  display: grid;
  grid-template: auto 1fr / minmax(0, 1fr);
  container-type: inline-size;
  padding: clamp(0.8rem, 2.4vw, 2.5rem);
  border: 1px solid #8885;
  border-radius: 1.25rem;
  background: linear-gradient(160deg, transparent 55%, #00000014 0) var(--shirt);
  color: var(--on-shirt);
  print-color-adjust: exact;
}

h2 {
  display: flex;
  align-items: center;
  gap: 0.25em;
  padding-bottom: 0.25em;
  border-bottom: 3px solid;
  font-size: min(16cqi, 10vh);
  font-weight: 850;
  line-height: 1;
  text-transform: uppercase;
}

ul { display: grid; grid-auto-rows: minmax(min-content, 2.1em); align-items: center; margin: 0.6em 0 0; padding: 0; font-size: clamp(1.1rem, 15cqi, 5.6vh); font-weight: 700; list-style: none }
li { margin: 0; padding-block: 0.22em; line-height: 1.1; overflow-wrap: anywhere; break-inside: avoid }

@container (width > 32rem) {
  ul { display: block; columns: 2; font-size: min(7cqi, 5.6vh) }
  li { padding-block: 0.38em }
}

/* On a phone, three or four teams fit on one screen only as bands. */
@media (width < 44rem) {
  .of-3, .of-4 { grid-template-columns: minmax(0, 1fr) }
  .of-3 h2, .of-4 h2 { font-size: 1.6rem }
  .of-3 ul, .of-4 ul { grid-template-columns: repeat(3, auto); column-gap: 0.6rem; font-size: 1.3rem }
  .of-3 li, .of-4 li { max-width: 7em }
}

@media print {
  .display { min-height: 0; background: none }
  header { display: none }
}
