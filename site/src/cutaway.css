.caption { display: flex; flex-wrap: wrap; align-items: center; justify-content: space-between; gap: 0 1rem }
.ledger { flex-wrap: wrap; align-content: center; align-items: baseline; gap: 0 0.6rem }
b { font-size: 1.25em; font-variant-numeric: tabular-nums }
.below b { color: var(--glow) }
select { width: auto }

@media (width < 56rem) {
  .ledger { min-height: 3rem }
  .segmented { margin-bottom: 0.6rem }
}

/* On a phone on its side, the choice of network goes under the other controls. */
@media (orientation: landscape) and (height <= 32rem) {
  .caption { display: contents }
  .segmented { grid-area: 3 / 2; align-self: start; z-index: 1; margin: 0 }
  .segmented button { padding-inline: 0.3rem; font-size: 0.875rem }
}
