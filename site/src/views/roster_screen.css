.player { font-weight: 650; white-space: normal }

.rating { display: inline-flex; align-items: center; gap: 0.4rem }
.track { width: 6rem; height: 0.45rem; border-radius: 1rem; background: var(--muted) }
.fill { display: block; height: 100%; border-radius: inherit; background: var(--primary) }
.figure { min-width: 1.3rem }

@media (width < 40rem) {
  .panel { padding-inline: 0.4rem }
  .players :global(:is(th, td)) { padding-inline: 0.25rem }
  .players :global(th) { font-size: 0.72rem }
}
