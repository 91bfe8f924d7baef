.period-controls { display: flex; flex-wrap: wrap; justify-content: center; gap: 0.5rem min(2vw, 1.25rem) }
.period-controls [aria-pressed="true"] { box-shadow: inset 0 0 0 1px; color: var(--gold) }
.period-controls .shuffle[aria-pressed="true"] { color: var(--chance) }

.stepper, .looks { display: flex; gap: 0.25rem }
.stepper input { width: 5rem; text-align: center; font-variant-numeric: tabular-nums }
