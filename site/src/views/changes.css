.changes { padding-block: 0.75rem; border-color: #e0a42099; background: color-mix(in oklab, #fbbf24 11%, var(--card)) }
.changes > * + * { padding-top: 0.75rem; border-top: 1px solid #e0a42055 }

.told { display: flex; align-items: center; justify-content: space-between }
.news, .suggestion, .swaps, .breaks, .broken { display: flex; flex-wrap: wrap; align-items: center; gap: 0.4rem 1.5rem }
.news, .broken { margin: 0; padding: 0 }
.breaks h2 { font-size: 1rem }
.broken li { display: flex; flex-wrap: wrap; align-items: center; gap: 0.15rem 0.5rem; margin: 0 }

.who, .swap { display: inline-flex; align-items: center; gap: 0.35rem; margin: 0; font-weight: 650; overflow-wrap: anywhere }
.swap { gap: 0.5rem }
.gain { flex: 1 1 8rem; overflow-wrap: anywhere }
.suggestion button { border: 1px solid #e0a42099; background: var(--card) }

@media (width < 40rem) {
  .swaps { width: 100% }
}
