.fields { display: grid; grid-template-columns: repeat(auto-fit, minmax(8rem, 1fr)); gap: 0.6rem }
.fields > :global(*) { min-width: 0 }
.heading { display: flex; align-items: center; justify-content: space-between }
.meaning { font-size: 0.85rem }
.its-scene { overflow-wrap: anywhere }

.chips { display: flex; min-width: 0; flex-wrap: wrap; gap: 0.25rem }
.chips small { flex-basis: 100%; color: var(--muted-foreground) }
.chips button { display: block; max-width: 100%; overflow: hidden; text-overflow: ellipsis }
.chips button[aria-pressed="true"] { background: var(--primary); color: var(--primary-foreground) }
