.set-aside {
  padding: 0.5rem 0.7rem;
  border: 0;
  border-radius: var(--radius);
  background: color-mix(in srgb, #f0a020 16%, transparent);
  font-size: 0.9rem;
  overflow-wrap: anywhere;
}

.set-aside summary { padding: 0; font-weight: 600 }
.set-aside ul { margin-block: 0.25rem; padding: 0; list-style: none }
.set-aside li { margin: 0 }
