.token {
  display: grid;
  justify-items: center;
  align-content: start;
  max-width: min(6.5rem, 100%);
  margin: 0;
}

.shirt {
  --jersey-size: clamp(2.3rem, 5vw, 3rem);
  position: relative;
  display: flex;
  width: auto;
  padding: 0;
  background: none;
  transition: scale 120ms;
}

/* The menu opens over the grass, where a white edge suits a shirt, but isn't green itself. */
.token :global(.floating-panel) { --jersey-edge: initial; --jersey-size: 1.15em }

.padlock {
  position: absolute;
  inset: -0.3rem -0.55rem auto auto;
  display: grid;
  place-content: center;
  width: 1.4rem;
  height: 1.4rem;
  border-radius: 50%;
  background: white;
  box-shadow: 0 1px 3px #0008;
  color: #1b1d1c;
  opacity: var(--padlock-opacity, 0);
}

.padlock :global(svg) { width: 0.85rem; height: 0.85rem; stroke-width: 2.75 }
.carried { opacity: 0.35 }
.locked .padlock { opacity: 1 }
.locked .name { background: white; color: #1b1d1c }
.shirt:focus-visible, .name:focus-visible { outline: 2px solid white }

@media (hover: hover) {
  .shirt:hover { scale: 1.1; --padlock-opacity: 0.55 }
}

.name {
  width: auto;
  padding: 0.15rem 0.4rem;
  border-radius: 0.4rem;
  background: #0007;
  color: white;
  font-size: 0.85rem;
  font-weight: 650;
  line-height: 1.25;
  text-align: center;
  white-space: normal;
  overflow-wrap: anywhere;
}

@media (prefers-reduced-motion: no-preference) {
  .token { animation: run-on 250ms ease-out }
}

@keyframes run-on {
  from { opacity: 0; scale: 0.6 }
}
