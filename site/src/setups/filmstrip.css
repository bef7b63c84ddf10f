.filmstrip { display: flex; flex-wrap: wrap; gap: 0.25rem }

button {
  display: grid;
  flex: none;
  gap: 0.15rem;
  width: 5.1rem;
  padding: 0.2rem;
  border: 2px solid transparent;
  border-radius: var(--radius);
  font-size: 0.8rem;
  text-align: center;
  white-space: nowrap;
}

button :global(svg) { width: 100%; height: 3.2rem }
.add { place-content: center; border: 1px dashed var(--muted-foreground) }
.add :global(svg) { height: 1.4rem }
button[aria-pressed="true"] { border-color: var(--primary); font-weight: 600 }

@media (width < 76rem) {
  button { width: 4.3rem; padding-inline: 0; font-size: 0.72rem }
  button :global(svg) { height: 2.6rem }
}
