details { margin-top: auto; padding: 0.2rem 0.9rem; border: 0; border-radius: var(--radius); background: #26302c0d }
summary { padding-block: 0.4rem; font: 600 1rem var(--font-heading) }
.lesson { display: grid; grid-template-columns: 6.5rem 1fr; align-items: center; gap: 0.8rem; margin: 0 0 0.5rem }
p { margin: 0; color: var(--faded-ink); font-size: 0.82rem; line-height: 1.3 }
strong { color: var(--ink) }

path { fill: none; stroke: var(--ink); stroke-linecap: round }
.walls { stroke-width: 5 }
.stream { stroke: #a9d8e6; stroke-width: 2.6 }
.floor { opacity: 0.5 }
ellipse { fill: #7cc3dc; stroke: var(--ink); stroke-width: 1.3 }
rect { fill: #12a150 }
