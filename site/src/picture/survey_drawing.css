.leaf { fill: var(--paper) }
.rule { stroke: #4f8a9c; opacity: 0.2 }
.dot { fill: #5d7a80; opacity: 0.7 }

.pencil { fill: #f6dfae; stroke: #c08419; stroke-width: 3; stroke-dasharray: 7 6; stroke-linecap: round }
.pencil path { fill: none }
.pencil ellipse { fill: #c5e3ec }

.passage path { fill: none; stroke-linecap: round; stroke-linejoin: round }
.passage .casing { stroke: var(--paper); stroke-width: 18; stroke-linecap: butt }
.broken path { stroke-linecap: butt }
.walls { stroke: var(--ink); stroke-width: 11 }
.stream { stroke: #a9d8e6; stroke-width: 6 }
.highlight { stroke: var(--highlighter); stroke-width: 32 }
.dyed .stream, .chosen .stream { stroke: #2fe07c }
.passage.faded:not(.marked) :is(.walls, .stream) { opacity: 0.25 }
.marked .stream { stroke: #ffc83d }

.chamber { fill: #fff; stroke: var(--ink); stroke-width: 3 }
.pool { fill: #7cc3dc }
.pool path { fill: none; stroke: #fff; stroke-width: 2; stroke-linecap: round }
.dead-end { stroke: #c2410c; stroke-dasharray: 5 3.6 }
.chamber.faded { stroke-opacity: 0.35 }
.pool.faded { fill: #cfe3e2 }

.label text {
  fill: var(--ink);
  stroke: var(--paper);
  stroke-width: 0.6em;
  stroke-linejoin: round;
  paint-order: stroke;
  font-weight: 700;
  text-anchor: middle;
  dominant-baseline: central;
}

/* The letters' sizes come from labels.stet. */
.labels { --size: var(--usual-size); --units-size: var(--usual-units-size); font-size: var(--size) }
.label.faded text { fill: #6b7268; font-weight: 400 }
.label.chosen text { stroke: var(--highlighter) }
.label .units { fill: #0b7439; font-size: var(--units-size); translate: 0 calc(0.54 * var(--size)) }
.label text:has(+ .units) { translate: 0 calc(-0.54 * var(--units-size)) }
.label.trap text { fill: #b3380b; font-size: var(--units-size) }

@container (width < 600px) {
  .labels { --size: var(--large-size); --units-size: var(--large-units-size) }
  .label { transform: translate(var(--large-x), var(--large-y)) }
  .label text { stroke-width: 0.35em }
  .dot { r: 4px }
}
