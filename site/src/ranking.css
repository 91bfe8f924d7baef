button { min-width: 4rem; font-variant-numeric: tabular-nums }

.standing { color: var(--muted-foreground) }
button[aria-pressed="true"], .standing.suggested { color: var(--gold) }

.beaten { display: grid; grid-template-columns: minmax(min(7rem, 15vw), 1fr) 3ch; align-items: center; gap: 0.5rem; text-align: end }

@media (max-width: 34rem) {
  .standing { white-space: normal }
  .ranking :global(:is(th, td)) { padding-inline: 0.3rem; font-size: 0.8rem }
}
