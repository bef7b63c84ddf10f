.plaster { fill: var(--plaster); stroke: #c9b68d; stroke-width: 1px; vector-effect: non-scaling-stroke }
.ground { fill: #a58d68 }
.step { fill: #c2ad88; stroke: #7d6846; stroke-width: 1px; vector-effect: non-scaling-stroke }

.scales { fill: var(--faint-ink) }
.scales path { stroke: var(--faint-ink); vector-effect: non-scaling-stroke }

.fixture { stroke: var(--ink); stroke-linejoin: round }
.fixture * { vector-effect: non-scaling-stroke }

.forbidden { fill: #b92d1e }
.forbidden path { stroke: #fbf4e2; stroke-width: 3px; vector-effect: non-scaling-stroke }

@media screen and (width < 36rem) {
  .scales text { font-size: 1.7em }
}
