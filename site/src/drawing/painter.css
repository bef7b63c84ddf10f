.painter { stroke: var(--ink); stroke-width: 1.5; stroke-linecap: round; stroke-linejoin: round; pointer-events: none }
.cloth { fill: #fffdf7 }
.hem { fill: none; stroke: #b92d1e; stroke-width: 4; stroke-linecap: butt }
.skin { fill: #9c6238 }
.hair { fill: #1d1512 }
.paint { fill: #b92d1e }
.brush { stroke-width: 2.5 }
.limb, .limb-edge { fill: none }
.limb { stroke: #fffdf7 }
