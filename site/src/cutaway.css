.caption { display: flex; flex-wrap: wrap; align-items: center; justify-content: space-between; gap: 0 1rem }
.ledger { flex-wrap: wrap; align-content: center; align-items: baseline; gap: 0 0.6rem }
b { font-size: 1.25em; font-variant-numeric: tabular-nums }
.below b { color: var(--glow) }
select { width: auto }
