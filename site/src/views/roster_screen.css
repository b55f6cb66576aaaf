.player { font-weight: 650; white-space: normal; overflow-wrap: break-word }

.rating { display: inline-flex; align-items: center; gap: 0.4rem }
.track { width: 6rem; height: 0.45rem; border-radius: 1rem; background: var(--muted) }
.fill { display: block; height: 100%; border-radius: inherit; background: var(--primary) }
.figure { min-width: 1.3rem }

@media (width < 40rem) {
  .players :global(:is(th, td):not(:first-child, :last-child)) { padding-inline: 0.2rem }
  .panel { padding-inline: 0.7rem }
  .player { font-size: 0.85rem }
  .players :global(th button) { gap: 0; margin-inline: 0; padding-inline: 0 }
  .badge { margin: 0 }
  .players :global(th) { font-size: 0.72rem }
}
