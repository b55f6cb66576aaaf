.halves { display: grid; grid-template-columns: repeat(auto-fit, minmax(min(100%, 17rem), 1fr)); gap: 1.5rem 2.5rem }
dl { display: grid; grid-template-columns: 1fr; gap: 0.6rem; margin: 0 }

.measure { display: grid; grid-template-columns: 5.2rem 1fr; align-items: center }
dt { margin: 0; font-weight: 600; color: var(--foreground) }
dd { position: relative; display: grid; grid-template-columns: 1fr 2.1rem; align-items: center; margin: 0 }

.bar {
  height: 0.6rem;
  border-radius: 0.3rem;
  background: var(--shirt);
  box-shadow: inset 0 0 0 1px light-dark(#0003, #fff4);
  transition: width 250ms ease-out;
  print-color-adjust: exact;
}

.figure { font-size: 0.8rem; font-variant-numeric: tabular-nums; line-height: 1.15; text-align: end }

.allowance {
  display: flex;
  flex-wrap: wrap;
  align-items: center;
  gap: 0.5rem 1rem;
  padding-top: 0.75rem;
  border-top: 1px solid var(--border);
}

.allowance p { flex: 1 1 18rem; color: var(--muted-foreground) }
