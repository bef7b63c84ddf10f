.masthead {
  display: flex;
  flex-wrap: wrap;
  align-items: center;
  gap: 0.5rem 0.75rem;
  padding: 0.55rem 1.25rem;
  border-bottom: 1px solid var(--border);
}

hgroup { display: block; min-width: 0; margin: 0 }
h1 { margin: 0; font-size: 1.2rem; line-height: 1.2 }
hgroup p { overflow: hidden; margin: 0; color: var(--muted-foreground); font-size: 0.85rem; text-overflow: ellipsis; white-space: nowrap }
main { padding: 0.75rem 1.25rem }
