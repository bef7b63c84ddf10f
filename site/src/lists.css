.figures { display: grid; gap: 0.15rem; margin: 0; padding: 0; list-style: none; font-size: 0.9rem }
.figures li { display: flex; justify-content: space-between; gap: 0.75rem; margin: 0 }
.figures li > :first-child { min-width: 0; overflow-wrap: anywhere }
.figures li > :last-child { flex: none; font-variant-numeric: tabular-nums }
.figures :global(svg) { margin-inline-end: 0.3rem; vertical-align: -0.15em }
.parts { grid-template-columns: repeat(auto-fill, minmax(9.5rem, 1fr)); column-gap: 1.25rem }
.work li > :last-child { color: var(--muted-foreground) }
.high-step { margin: 0; font-size: 0.9rem; overflow-wrap: anywhere }
