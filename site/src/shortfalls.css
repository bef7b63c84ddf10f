.verdict {
  --tone: var(--muted-foreground);
  margin: 0;
  padding: 0.5rem 0.7rem;
  border-radius: var(--radius);
  background: color-mix(in srgb, var(--tone) 11%, transparent);
  font-size: 0.9rem;
  overflow-wrap: anywhere;
}

.verdict.met { --tone: #2e9a55; display: flex; gap: 0.5rem }
.verdict.met :global(svg) { flex: none; margin-top: 0.2em; color: var(--tone) }
.verdict.unmet { --tone: #e0201a }

ul { display: grid; gap: 0.2rem; margin: 0; padding: 0; list-style: none }
li { margin: 0 }
