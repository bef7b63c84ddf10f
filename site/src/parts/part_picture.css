svg { width: 100%; height: 5.5rem; border-radius: var(--radius); background: var(--paper) }
path { fill: none; stroke: #40586e; stroke-width: 9; stroke-linecap: round; stroke-linejoin: round }
.thin { stroke-width: 5 }
.short path { stroke: #7391a8 }
rect { fill: #a8682c; stroke: #14202b; stroke-width: 2 }
