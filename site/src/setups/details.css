.pairs { display: grid; gap: 0.15rem; font-size: 0.9rem }
.pairs div { display: flex; justify-content: space-between; gap: 1rem }
dt { min-width: 0; color: inherit; font-size: inherit; font-weight: 400; overflow-wrap: anywhere }
dd { margin: 0; color: var(--muted-foreground); text-align: end }
.change { font-size: 0.9rem }
