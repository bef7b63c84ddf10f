/* A finger that goes sideways drags the tower, and one that goes up or down scrolls the page. */
.plan { touch-action: pan-y }
.grabs { cursor: grab }
.painting { transition: opacity 0.3s }
.painting.faded { opacity: 0.78 }

.refused, .ghost-platform { stroke-width: 2px; stroke-dasharray: 6 4; vector-effect: non-scaling-stroke; pointer-events: none }
.refused { fill: #e0201a44; stroke: #b3120c }
.ghost-platform { fill: #fff9; stroke: var(--ink) }

/* The painter climbs up once the tower has slid into place. */
@media (prefers-reduced-motion: no-preference) {
  .arrives { animation: arrive 0.2s 0.35s backwards }
}

@keyframes arrive { from { opacity: 0 } }
