path { stroke-linecap: round; stroke-linejoin: round }
.rim { fill: #cfccb8; stroke: #8f917f; stroke-width: 2 }
.mouth { fill: #0c1517 }
.beck, .outflow { fill: none; stroke: #8cc8de; stroke-width: 7 }
.outflow { stroke: #5fa6c0; stroke-width: 15 }
.glints { fill: none; stroke: #fff; stroke-width: 2.5; stroke-dasharray: 5 15; opacity: 0.75 }

@media (prefers-reduced-motion: no-preference) {
  .glints { animation: run 0.9s linear infinite; animation-play-state: var(--water) }
}

@keyframes run { to { stroke-dashoffset: -20 } }
