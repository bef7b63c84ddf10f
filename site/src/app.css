.masthead {
  display: grid;
  grid-template-columns: minmax(0, 1fr) auto minmax(0, 1fr);
  align-items: center;
  gap: 0.25rem 1rem;
  padding: 0.55rem 1.25rem;
  border-bottom: 1px solid var(--border);
}

.name { display: flex; align-items: center; gap: 0.75rem; min-width: 0 }
.actions { display: flex; justify-content: end; gap: 0.25rem }
hgroup { display: block; min-width: 0; margin: 0 }
h1, hgroup p { overflow: hidden; margin: 0; text-overflow: ellipsis; white-space: nowrap }
h1 { font-size: 1.2rem; line-height: 1.2 }
hgroup p { color: var(--muted-foreground); font-size: 0.85rem }

.masthead :global([role="tablist"]) { margin: 0; border: 0; box-shadow: none }
.count { display: inline-grid; place-items: center; width: 1.25rem; height: 1.25rem; border-radius: 50%; background: var(--muted); font-size: 0.75rem }
:global([aria-selected="true"]) > .count { background: var(--primary); color: var(--primary-foreground) }

main { max-width: 110rem; margin-inline: auto; padding: 0.75rem 1.25rem }
main > :global([role="tabpanel"]) { margin: 0; padding: 0 }

@media (width < 56rem) {
  .masthead { grid-template-columns: minmax(0, 1fr) auto; gap: 0.25rem; padding: 0.5rem 0.75rem 0 }
  .masthead :global([role="tablist"]) { grid-area: 2 / 1 / 3 / 3; justify-content: space-between; gap: 0.25rem }
  .name { gap: 0.5rem }
  h1 { font-size: 1.05rem }
  main { padding: 0.75rem }
}

@media (width < 30rem) {
  .name img { display: none }
  .actions { gap: 0 }
}

@media print {
  .masthead { display: none }
}
