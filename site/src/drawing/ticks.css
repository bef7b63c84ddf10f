.tick { pointer-events: none }
.tick polygon { fill: var(--ink); stroke: white; stroke-width: 1.2; stroke-linejoin: round }
.tick path { fill: none; stroke: white; stroke-width: 2.2; stroke-linecap: round; stroke-linejoin: round }
