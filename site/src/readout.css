.readout { min-height: 1lh; margin: -0.6rem 0 0; text-align: center; font-variant-numeric: tabular-nums }
.readout .suggested { color: var(--gold) }
.readout.shuffled { color: var(--chance) }

/* The controls stay put, whether the readout takes one line or two. */
@media (max-width: 76rem), (max-height: 46rem) {
  .readout { min-height: 2lh }
}

.legend { display: flex; flex-wrap: wrap; align-items: center; justify-content: center; gap: 0 1rem; color: var(--muted-foreground); font-size: 0.8rem }
.legend > span { display: flex; align-items: center; gap: 0.35rem }
.legend .smoothed { color: var(--gold) }

.ramp { width: 4.5rem; height: 0.55rem; border-radius: 2px; background: linear-gradient(to right, #283068, #48408e, #a05c9c, #f4a26c, #fff4cc) }
.gap { width: 1rem; border-top: 1px solid var(--muted-foreground) }
.hollow { width: 1rem; height: 0.55rem; border: 1px solid }
.change { height: 0.8rem; border-left: 3px solid var(--change) }
.chance { width: 1rem; border-top: 1px dashed var(--chance) }
.moon { width: 0.6rem; height: 0.6rem; border: 1px solid; border-radius: 50% }
.moon.full { border: none; background: var(--foreground) }
