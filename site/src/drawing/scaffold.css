.scaffold { pointer-events: none }
.frame, .deck, .jack { stroke: #14202b; stroke-width: 1.2 }
.frame { fill: #40586e }
.frame.short { fill: #8fa9bd }
.jack { fill: #d9dee2 }
.collar { fill: #14202b }
.rung { fill: #f4f7f9 }
.brace { fill: none; stroke: #27394a; stroke-width: 2; stroke-linecap: round; opacity: 0.7 }
.deck { fill: #a8682c }
.rail { stroke: #27394a; stroke-width: 4 }

@media (prefers-reduced-motion: no-preference) {
  .slides, .slides .platform { transition: translate 0.45s ease-in-out }
}
