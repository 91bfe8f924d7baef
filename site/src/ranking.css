button { min-width: 4rem; font-variant-numeric: tabular-nums }

.standing { color: var(--muted-foreground) }
button[aria-pressed="true"], .standing.suggested { color: var(--gold) }

.beaten { display: grid; grid-template-columns: minmax(2rem, 1fr) 2rem; align-items: center; gap: 0.5rem; text-align: end }

@media (max-width: 34rem) {
  .standing { white-space: normal }
}
