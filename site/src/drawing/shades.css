.textures { position: absolute; width: 0; height: 0 }

/* This takes the painting's own colors out from under the shades, which would muddy them. */
.bleach { fill: gray; mix-blend-mode: saturation; pointer-events: none }

.shade { opacity: 0.66; pointer-events: none }
.comfortable { fill: #5fd08a }
.stooping { fill: url(#stooping) }
.stretching { fill: url(#stretching) }
.behind_pole { fill: url(#behind_pole) }
.unreached { fill: url(#unreached) }
.at_risk { fill: url(#at_risk); pointer-events: none }
.shade.comfortable { opacity: 0.6 }
.shade.behind_pole, .shade.unreached { opacity: 0.82 }

.key { display: flex; flex-wrap: wrap; gap: 0.25rem 0.9rem; margin: 0; padding: 0; list-style: none; font-size: 0.85rem }
.key li { display: flex; align-items: center; gap: 0.35rem; margin: 0 }
.key svg { width: 1rem; height: 1rem; border-radius: 3px; background: var(--paper) }

.face-mark { --mark: #12602f; pointer-events: none }
.face-mark.unserved { --mark: #d3170f }
.face-mark :global(rect) { fill: none; stroke: var(--mark); stroke-width: 2px; vector-effect: non-scaling-stroke }
.face-mark circle { fill: var(--mark); stroke: white; stroke-width: 1.5px; vector-effect: non-scaling-stroke }
.face-mark text { fill: white; font-weight: 700; text-anchor: middle; dominant-baseline: central }
