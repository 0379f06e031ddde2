.bed { stroke: #1d1a12; stroke-opacity: 0.22; stroke-width: 1.5 }
.joints { fill: none; stroke: #1d1a12; stroke-opacity: 0.2; stroke-width: 1.3 }
.fossil { fill: none; stroke: #efe6c8; stroke-width: 1.6; stroke-linecap: round; opacity: 0.3 }

.wall { fill: none; stroke: #b3aa8e; stroke-width: 6; stroke-linejoin: round; opacity: 0.75 }
.darkness { fill: #091113 }
.water { fill: none; stroke: #1f5568; stroke-width: 5; stroke-linecap: round; stroke-linejoin: round }
.lake { fill: #1f5568 }
.stalactites { fill: #a49c82 }
