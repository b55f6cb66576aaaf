.token {
  --jersey-size: clamp(2.1rem, 5vw, 3rem);
  display: grid;
  justify-items: center;
  align-content: start;
  max-width: min(6.5rem, 100%);
  margin: 0;
}

.name {
  padding: 0.15rem 0.4rem;
  border-radius: 0.4rem;
  background: #0007;
  color: white;
  font-size: 0.85rem;
  font-weight: 650;
  line-height: 1.25;
  text-align: center;
  white-space: normal;
  overflow-wrap: anywhere;
}

@media (prefers-reduced-motion: no-preference) {
  .token { animation: run-on 250ms ease-out }
}

@keyframes run-on {
  from { opacity: 0; scale: 0.6 }
}
