.board { cursor: crosshair; touch-action: none; border-radius: 14px; outline-offset: -3px }
.tool-move { cursor: grab }
.tool-pool, .tool-erase { cursor: pointer }
.anchor { fill: #12a150; stroke: #fff; stroke-width: 2 }
.aim { fill: #12a15022; stroke: #12a150; stroke-width: 2.5 }
.to-erase { fill: none; stroke: #ffb300; stroke-width: 30; stroke-linejoin: round; opacity: 0.45 }
.refused { fill: none; stroke: #d92d20; stroke-width: 3; stroke-dasharray: 7 6 }
