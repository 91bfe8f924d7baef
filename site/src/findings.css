.findings { display: grid; grid-template-columns: minmax(0, 1fr); gap: 1.25rem; padding-top: 0.75rem }

.verdict { display: grid; gap: 0.6rem }
.verdict h2 { margin: 0; color: var(--gold); font-size: 2.1rem; font-weight: 400; line-height: 1.12; white-space: pre-line }
.verdict h2.waiting { display: flex; align-items: center; gap: 0.75rem; color: var(--muted-foreground) }
.verdict .row:not(:has(button)) { display: none }

p { margin: 0 }

.about { color: var(--muted-foreground) }
.about strong { color: var(--foreground) }
.reasons { font-size: 1rem; line-height: 1.5 }
.subhead { margin: 0; font-size: 1.3rem; font-weight: 400 }
.caption { color: var(--muted-foreground); font-size: 0.8rem }
.caption span { color: var(--chance) }
