.position { display: flex; align-items: end; gap: 0.3rem }
.position > :global(label) { flex: 1; min-width: 0; font-size: 0.85rem }
.position button { flex: none }
.order { display: flex; gap: 0.3rem }

.bay { display: grid; gap: 0.4rem; padding: 0.5rem 0.6rem; border: 1px solid var(--border); border-radius: var(--radius); background: var(--card) }
.heading { display: flex; align-items: center; gap: 0.3rem }
.heading b { margin-inline-end: auto; font-size: 0.9rem }
.platforms { display: flex; flex-wrap: wrap; align-items: center; gap: 0.3rem 0.2rem }
.platform { display: inline-flex; align-items: center }
.platform select { width: auto; min-width: 0 }
.straddle { font-size: 0.85rem; overflow-wrap: anywhere }
