/* It's drawn inside a pitch, where a shirt has a white edge to stand out from the grass. */
.swap-list { --jersey-edge: initial }

header { display: flex; align-items: center; justify-content: space-between; gap: 0.5rem }
header button { flex: none }
section { margin-top: 1rem }
h2 { overflow-wrap: anywhere }
h3 { display: flex; align-items: center; gap: 0.4rem; margin-bottom: 0.5rem; font-size: 1rem }

.opponents { display: grid; grid-template-columns: repeat(auto-fill, minmax(7.5rem, 1fr)); gap: 0.4rem }
.opponents button { height: auto; min-height: 2.75rem; white-space: normal; overflow-wrap: anywhere }
