.kit { display: grid; gap: 0.5rem }
.kit > :is(h2, p) { margin: 0 }
.kit h2 { font-size: 1.25rem }

.cards { display: grid; grid-template-columns: repeat(auto-fill, minmax(clamp(9.5rem, 26%, 20rem), 1fr)); gap: 0.75rem; margin: 0.5rem 0 0; padding: 0; list-style: none }
.cards li { display: grid; gap: 0.45rem; align-content: space-between; margin: 0; padding: 0.6rem; border: 1px solid var(--border); border-radius: var(--radius); background: var(--card) }
.cards small { color: var(--muted-foreground); white-space: nowrap }

.stepper { display: flex; gap: 0.25rem }
.stepper input { width: 100%; min-width: 0; font-weight: 600; text-align: center }

.reach { width: 100%; max-width: 26rem; border-radius: var(--radius); background: var(--paper) }
.reach text { fill: var(--ink); font-size: 16px }
.deck { fill: #a8682c }
