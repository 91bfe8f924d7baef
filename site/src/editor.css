.editor { width: min(38rem, 100vw - 1.5rem); max-width: none }
.editor form { max-width: none }

h2 { font-size: 1.6rem; font-weight: 400 }

textarea { field-sizing: fixed; height: 10rem; font-family: ui-monospace, monospace; white-space: pre }

.questions { display: flex; flex-wrap: wrap; align-items: end; gap: 0.75rem 1.25rem }
.questions:not(:has(label)) { display: none }

.erase { margin-inline-end: auto }
footer { justify-content: end }
