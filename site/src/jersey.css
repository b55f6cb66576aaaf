.jersey { width: var(--jersey-size, 1.5em); height: auto; flex: none }

path {
  fill: var(--shirt);
  stroke: var(--jersey-edge, light-dark(#0005, #fff6));
  stroke-width: 1.5;
  stroke-linejoin: round;
}

text { fill: var(--on-shirt); font-size: 11px; font-weight: 800; text-anchor: middle }
