.selection { fill: none; stroke: #0a7cff; stroke-width: 3px; vector-effect: non-scaling-stroke }
