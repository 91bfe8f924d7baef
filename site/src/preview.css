.preview { display: grid; gap: 0.25rem; padding: 0.75rem 1rem; border-radius: var(--radius); background: var(--background) }

p { margin: 0 }
ul { max-height: 5.5rem; margin: 0; overflow: auto; color: var(--muted-foreground) }
