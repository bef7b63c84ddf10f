.totals { display: flex; flex-wrap: wrap; justify-content: space-between; gap: 0.5rem 1rem; margin: 0 }
.totals div { display: flex; flex-direction: column-reverse }
dt { color: var(--muted-foreground); font-size: 0.8rem; font-weight: 400; white-space: nowrap }
dd { margin: 0; font: 700 1.7rem/1.1 var(--font-heading); font-variant-numeric: lining-nums }

.totals .risk { flex: 1 0 100%; flex-direction: row-reverse; align-items: baseline; justify-content: flex-end; gap: 0.5rem }
.risk dd { font-size: 1.2rem }
