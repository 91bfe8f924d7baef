.method { margin-top: 3rem; padding-top: 2rem; border-top: 1px solid var(--border) }

h2 { margin: 0; font-size: 1.7rem; font-weight: 400 }
.rule { max-width: 44rem; margin: 0.5rem 0 1.75rem; color: var(--gold); font-size: 1.05rem }

dl { display: grid; grid-template-columns: repeat(auto-fit, minmax(min(20rem, 100%), 1fr)); gap: 1.5rem 3rem }
dl > div { display: block }
dt { color: var(--foreground); font: 1.2rem var(--font-heading) }
dd { margin: 0.3rem 0 0; color: var(--muted-foreground); line-height: 1.55 }
