.green-water { filter: drop-shadow(0 0 9px #2bff88) }
.stained, .pulse path { fill: none; stroke: var(--glow); stroke-linecap: round; stroke-linejoin: round }
.stained { stroke-width: 5; opacity: 0.35 }
.pulse .wake { opacity: 0.3 }
.pulse .core { stroke: #eafff2 }
.held { fill: var(--glow); transition: opacity 0.4s }
