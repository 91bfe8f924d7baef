.duel { display: grid; grid-template-columns: repeat(auto-fit, minmax(15rem, 1fr)); gap: 0.75rem }

article {
  --ink: var(--muted-foreground);
  display: grid;
  align-content: start;
  gap: 0.7rem;
  padding: 0.8rem 0.9rem;
  border: 1px solid var(--border);
  border-radius: 14px;
  background: var(--card);
}

article.suggested { --ink: var(--gold); border-color: rgb(255 212 138 / 0.5) }

header { display: flex; align-items: baseline; justify-content: space-between; gap: 0.5rem }
h3 { margin: 0; font: 1.3rem var(--font-heading); white-space: nowrap }
.standing { color: var(--ink); font-size: 0.8rem; font-weight: 600; text-align: end }

p { margin: -0.25rem 0 0; color: var(--muted-foreground); font-size: 0.8rem }
p strong { color: var(--foreground) }

.averages { display: grid; grid-template-columns: repeat(7, minmax(0, 1fr)); margin: 0; padding: 0; list-style: none }
.averages li { display: grid; justify-items: center; gap: 0.2rem; margin: 0; font-size: 0.7rem }

.value { font-variant-numeric: tabular-nums }
.name { display: grid; align-items: center; height: 1rem; color: var(--muted-foreground) }
.well { position: relative; width: 100%; height: 3.25rem; background: linear-gradient(var(--faint), var(--faint)) center / 100% 1px no-repeat }
.bar { position: absolute; inset-inline: 22%; border-radius: 2px; background: var(--ink) }
