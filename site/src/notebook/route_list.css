.routes { margin: 0; padding: 0; outline: 0; list-style: none }
li { margin: 0.2rem 0 }
.route { display: flex; flex-wrap: wrap; align-items: baseline; justify-content: start; gap: 0 0.5rem; width: 100%; min-height: 0; padding: 0.3rem 0.5rem; border: 1px solid #26302c40; border-radius: 6px; font-size: 0.8rem; text-align: start }
.route:hover { background: #26302c0d }
.route[aria-pressed="true"] { border-color: var(--ink); background: var(--highlighter); box-shadow: inset 4px 0 var(--ink) }
.figures { font-weight: 600; font-variant-numeric: tabular-nums }
.way { color: #4b524a; font-size: 0.74rem }
.flag { margin-left: auto; color: #9c2f08; font-size: 0.74rem; font-weight: 600; white-space: nowrap }
.rest { margin: 0; color: var(--faded-ink); font-size: 0.78rem }
