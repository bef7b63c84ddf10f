.refusals { position: fixed; inset: auto 1rem 1rem; z-index: 10; display: grid; gap: 0.5rem; width: fit-content; margin-inline: auto }
.refusals > :global(*) { margin: 0; padding: 0.75rem 1rem; border-radius: var(--radius); background: var(--foreground); color: var(--background) }
.refusals :global(button) { height: auto; min-height: 0; margin-inline-start: 0.5rem; padding: 0; border: 0; background: none; box-shadow: none; color: inherit; text-decoration: underline }

@media print {
  .refusals { display: none }
}
