.instrument { position: relative; container-type: inline-size }

canvas {
  display: block;
  width: 100%;
  aspect-ratio: 1;
  border-radius: 50%;
  cursor: grab;
  touch-action: none;
  user-select: none;
}

canvas.held { cursor: grabbing }

.hub {
  position: absolute;
  inset: 0;
  display: grid;
  place-content: center;
  margin: 0;
  color: var(--muted-foreground);
  font-size: max(9px, 2cqw);
  line-height: 1.15;
  text-align: center;
  pointer-events: none;
}

.hub strong { color: var(--gold); font: 4.6cqw var(--font-heading); font-variant-numeric: lining-nums tabular-nums }
.hub.shuffled, .hub.shuffled strong { color: var(--chance) }

/* This sits in the gap at the foot of the dial, so that nothing moves to make room for it. */
.picked { position: absolute; bottom: 0.75rem; left: 50%; translate: -50%; white-space: nowrap }
