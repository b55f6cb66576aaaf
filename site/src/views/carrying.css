.in-hand {
  --jersey-size: 3.6rem;
  --jersey-edge: white;
  position: fixed;
  z-index: 50;
  display: grid;
  justify-items: center;
  translate: -50% -75%;
  rotate: 5deg;
  filter: drop-shadow(0 4px 6px #0007);
  pointer-events: none;
}

span { padding: 0.1rem 0.4rem; border-radius: 0.4rem; background: white; color: #1b1d1c; font-weight: 650 }
