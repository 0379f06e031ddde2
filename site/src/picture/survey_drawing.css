.leaf { fill: var(--paper) }
.rule { stroke: #4f8a9c; opacity: 0.2 }
.dot { fill: #5d7a80; opacity: 0.7 }

.pencil { fill: #f6dfae; stroke: #c08419; stroke-width: 3; stroke-dasharray: 7 6; stroke-linecap: round }
.pencil path { fill: none }
.pencil ellipse { fill: #c5e3ec }

.passage path { fill: none; stroke-linecap: round; stroke-linejoin: round }
.passage .casing { stroke: var(--paper); stroke-width: 18; stroke-linecap: butt }
.broken path { stroke-linecap: butt }
.walls { stroke: var(--ink); stroke-width: 11 }
.stream { stroke: #a9d8e6; stroke-width: 6 }
.marked .stream { stroke: #ffc83d }

.chamber { fill: #fff; stroke: var(--ink); stroke-width: 3 }
.pool { fill: #7cc3dc }
.pool path { fill: none; stroke: #fff; stroke-width: 2; stroke-linecap: round }
.dead-end { stroke: #c2410c; stroke-dasharray: 5 3.6 }

.hours text {
  fill: var(--ink);
  stroke: var(--paper);
  stroke-width: 0.6em;
  stroke-linejoin: round;
  paint-order: stroke;
  font-size: 16px;
  font-weight: 700;
  text-anchor: middle;
  dominant-baseline: central;
}

@container (width < 600px) {
  .hours { transform: translate(var(--large-x), var(--large-y)) }
  .hours text { font-size: 26px; stroke-width: 0.35em }
  .dot { r: 4px }
}
