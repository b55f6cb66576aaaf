.positions { display: flex; width: 100% }
.positions button { flex: auto; padding-inline: 0.3rem }

.rating { display: grid; grid-template-columns: 4.5rem 1fr 1.6rem; align-items: center }
.rating > * { grid-column: auto; margin: 0 }
.rating input { width: 100% }
.rating strong { font-size: 1.1rem; text-align: end }

.remove { margin-inline-end: auto }
