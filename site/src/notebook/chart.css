.chart { display: block; width: 100%; overflow: visible }
text { fill: var(--faded-ink); font-size: 9.5px; text-anchor: middle }
.level-label, .later { text-anchor: end }
.peak { fill: var(--ink); font-weight: 700; paint-order: stroke; stroke: var(--paper); stroke-width: 3 }
.level { stroke: #26302c1f; stroke-dasharray: 2 3 }
.floor { stroke: #26302c80 }
.measured { fill: var(--dye-ink) }
.predicted { fill: none; stroke: var(--ink); stroke-width: 1.2; stroke-linejoin: round }
.cursor { stroke: #f2b632; stroke-width: 11; opacity: 0.4 }
.mark path { stroke: var(--highlighter); stroke-width: 13 }
.mark text { fill: var(--ink); font-size: 10.5px; font-weight: 700; text-anchor: start }
.late text { text-anchor: end }
