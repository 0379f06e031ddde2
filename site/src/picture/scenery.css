.sky-top { stop-color: var(--sky-top) }
.sky-low { stop-color: var(--sky-low) }
.moor-top { stop-color: var(--moor) }
.moor-low { stop-color: color-mix(in oklab, var(--moor), var(--valley, #24504a) 60%) }
.sun { fill: var(--sun) }
.sun.halo { opacity: 0.25 }
.cloud { stroke: #fff; stroke-width: 20; stroke-linecap: round; opacity: 0.25 }
stop, .sun, .far-hills { transition: stop-color 0.9s, fill 0.9s }
.birds { fill: none; stroke: #2c3d47; stroke-width: 2; stroke-linecap: round; opacity: 0.7 }
.far-hills { fill: color-mix(in oklab, var(--moor), var(--sky-low) 35%) }
.near-hills { fill: var(--valley, #17403c); opacity: 0.25 }

.hillside { transition: opacity 0.7s }
.cut-away { opacity: 0 }
.skyline { fill: none; stroke-width: 9 }
.fold { fill: #12402f; opacity: 0.13 }
.wall { fill: none; stroke: #c4c6b0; stroke-width: 5; stroke-dasharray: 7 1.5 4 1.5 10 1.5; opacity: 0.7 }
.scar { fill: #e4e0cd }
.scar-shadow { fill: none; stroke: #1d4630; stroke-width: 12; stroke-linejoin: round; opacity: 0.2 }
.cracks { fill: none; stroke: #a6a594; stroke-width: 2; stroke-linecap: round }

.tree { fill: #2c5c40 }
.tree .lit { fill: #42794b }
.tree .shade { fill: #12402f; opacity: 0.25 }
.tree .trunk { stroke: #463a2b; stroke-width: 3 }
.sheep { fill: #2b2b28 }
.sheep path { stroke: #2b2b28; stroke-width: 1.6 }
.sheep .wool { fill: #f7f3e4 }

.bank { fill: #2f5d41 }
.river { fill: color-mix(in oklab, #27566b, var(--valley, #27566b) 50%) }
.ripples { stroke: #9fd0e0; stroke-width: 2; stroke-linecap: round; stroke-dasharray: 40 130 16 74; opacity: 0.25 }

@media (prefers-reduced-motion: no-preference) {
  .ripples { animation: drift 22s linear infinite; animation-play-state: var(--water) }
}

@keyframes drift { to { stroke-dashoffset: -260 } }
