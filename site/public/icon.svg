<svg xmlns="http://www.w3.org/2000/svg" viewBox="-8 -10 64 64">
  <rect x="-8" y="-10" width="64" height="64" rx="14" fill="#15803d"/>
  <path d="M16 2 3 9l4 11 5-2v24h24V18l5 2 4-11L32 2c-1 4-4 6-8 6s-7-2-8-6Z" fill="#fff"/>
</svg>
