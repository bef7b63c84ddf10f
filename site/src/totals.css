.totals { display: flex; justify-content: space-between; gap: 0.5rem 1rem; margin: 0 }
.totals div { display: flex; flex-direction: column-reverse }
dt { color: var(--muted-foreground); font-size: 0.8rem; font-weight: 400; white-space: nowrap }
dd { margin: 0; font: 700 1.7rem/1.1 var(--font-heading); font-variant-numeric: lining-nums }
