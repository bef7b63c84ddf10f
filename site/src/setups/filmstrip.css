.filmstrip { display: flex; gap: 0.25rem; overflow-x: auto; padding: 2px }

button {
  display: grid;
  flex: none;
  gap: 0.15rem;
  width: 5.4rem;
  padding: 0.2rem;
  border: 2px solid transparent;
  border-radius: var(--radius);
  font-size: 0.8rem;
  text-align: center;
}

button :global(svg) { width: 100%; height: 3.2rem }
.add { place-content: center; border: 1px dashed var(--muted-foreground) }
.add :global(svg) { height: 1.4rem }
button[aria-pressed="true"] { border-color: var(--primary); font-weight: 600 }
