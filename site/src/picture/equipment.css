.glass { fill: #eaf6f6; fill-opacity: 0.75; stroke: #1d2b2b; stroke-width: 1.8; stroke-linejoin: round }
.liquid, .stain { fill: var(--dye) }
.cork { fill: #b98a55; stroke: #1d2b2b; stroke-width: 1.4 }
.haze { opacity: 0.45; filter: blur(8px) }
.slick { filter: blur(3px) }
.trickle, .gush { fill: none; stroke: var(--dye); stroke-width: 6; stroke-linecap: round }
.gush { stroke-width: 17 }

.bottle { transform: translate(42px, -4px) scale(1.15); transition: transform 0.35s }
.bottle.tipped .cork { display: none }
.bottle.tipped { transform: translate(48px, -40px) rotate(-106deg) scale(1.15) }

.logger path { fill: none; stroke: #1d2b2b; stroke-width: 3; stroke-linecap: round }
.logger rect { fill: #ffc83d; stroke: #1d2b2b; stroke-width: 2 }
.logger circle { fill: #1d2b2b }
