.in-force { display: grid; gap: 0.4rem }
.in-force ul { display: flex; flex-wrap: wrap; gap: 0.4rem; margin: 0; padding: 0; list-style: none }
.in-force li { display: flex; align-items: center; margin: 0; padding-inline-start: 0.6rem; border: 1px solid var(--faint); border-radius: var(--radius) }

p { margin: 0 }

.allowances { display: grid; gap: 0.6rem; padding: 0.8rem 0.9rem; border: 1px solid var(--border); border-radius: 14px }
header { display: flex; flex-wrap: wrap; align-items: center; justify-content: space-between; gap: 0.5rem }
h2 { margin: 0; font-size: 1.3rem; font-weight: 400 }

form { display: flex; flex-flow: row wrap; align-items: end; gap: 0.5rem; max-width: none }
form label { color: var(--muted-foreground); font-size: 0.8rem }
form button { align-self: end }
form small { flex-basis: 100% }

.outliers { display: flex; flex-wrap: wrap; gap: 0.4rem 1.25rem; max-height: 7rem; margin: -0.25rem; padding: 0.25rem; overflow: auto; list-style: none }
.outliers li { display: flex; align-items: center; gap: 0.5rem; margin: 0 }
