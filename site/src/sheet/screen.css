.sheet { display: grid; grid-template-columns: minmax(0, 1fr); gap: 1.25rem; max-width: 68rem; margin: 0.75rem auto 2rem }
h2, h3, h4, p, dl, dd { margin: 0 }
h2 { font: 700 1.7rem var(--font-heading); overflow-wrap: anywhere }
h3 { font: 700 1.2rem var(--font-heading) }
h4 { color: var(--muted-foreground); font-size: 0.75rem; letter-spacing: 0.05em; text-transform: uppercase }

header { display: flex; flex-wrap: wrap; align-items: start; justify-content: space-between; gap: 0.75rem }
header > :first-child { flex: 1 1 20rem }
.send { display: flex; gap: 0.5rem }

.standing, .tables { display: grid; grid-template-columns: minmax(0, 2fr) minmax(0, 3fr); align-items: start; gap: 1rem 2rem }
.tables section, .stage > div { display: grid; grid-template-columns: minmax(0, 1fr); align-content: start; gap: 0.4rem }

.stage {
  display: grid;
  grid-template-columns: minmax(0, 4fr) minmax(0, 5fr) minmax(0, 4fr);
  align-items: start;
  gap: 0.75rem 2rem;
  padding-top: 1.25rem;
  border-top: 1px solid var(--border);
  break-inside: avoid;
}

.stage > :global(svg) { max-height: 16rem }
dl { display: grid; grid-template-columns: auto 1fr; gap: 0.1rem 0.75rem; padding-bottom: 0.4rem; border-bottom: 1px dashed var(--border); font-size: 0.9rem }
dd { overflow-wrap: anywhere }
dt { color: var(--muted-foreground); font-size: inherit; font-weight: 400 }
.caution { padding-top: 1rem; border-top: 1px solid var(--border); font-size: 0.9rem }

@media screen and (width < 56rem) {
  .standing, .tables, .stage { grid-template-columns: minmax(0, 1fr) }
}

@media print {
  .sheet { display: block; margin: 0 }
  .sheet > * { margin-bottom: 1rem }
  .send { display: none }
  .tables { grid-template-columns: minmax(0, 1fr) }
  .stage { column-gap: 1rem }
}
