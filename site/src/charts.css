.shuffles { position: relative; height: 1.6rem; border-bottom: 1px solid var(--faint); color: var(--foreground) }
.shuffles.suggested { color: var(--gold) }
.shuffles svg { display: block; width: 100%; height: 100%; fill: var(--chance); opacity: 0.7 }

.pin { position: absolute; top: 0; bottom: 0; width: 2px; margin-left: -1px; background: currentColor }
.pin::before { content: ""; position: absolute; top: -3px; left: -3px; width: 8px; height: 8px; border-radius: 50%; background: inherit }

.moon { width: 0.95rem; height: 0.95rem; fill: var(--foreground) }
.moon circle { fill: var(--faint) }
