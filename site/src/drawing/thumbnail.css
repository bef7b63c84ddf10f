svg { display: block; width: 100% }
.scene { fill: #fbf6ea; stroke: #c9b68d; stroke-width: 1px; vector-effect: non-scaling-stroke }
.painted { fill: #eba93a }
