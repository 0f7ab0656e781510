.stage {
  grid-area: stage;
  position: relative;
  overflow: hidden;
  container-type: size;
}

canvas {
  position: absolute;
  inset: 0;
  width: 100%;
  height: 100%;
  touch-action: none;
  cursor: grab;
  outline-offset: -2px;
}

canvas:active { cursor: grabbing }
canvas.watching { cursor: pointer }

/* This wraps before it reaches Put back. */
.news {
  position: absolute;
  top: 0.9rem;
  left: 1.1rem;
  max-width: calc(100% - 13.5rem);
  margin: 0;
  padding: 0 0.5rem;
  font-size: 1.1rem;
  font-style: italic;
  background: rgb(10 14 27 / 0.8);
  border-radius: var(--radius);
  pointer-events: none;
}

.put-back { position: absolute; top: 0.75rem; right: 0.75rem }

.hint {
  position: absolute;
  bottom: 0.7rem;
  left: 0.9rem;
  margin: 0;
  padding: 0.2rem 0.5rem;
  color: var(--pewter);
  font-size: 0.92rem;
  font-style: italic;
  line-height: 1.3;
  background: rgb(10 14 27 / 0.8);
  border-radius: var(--radius);
  pointer-events: none;
}

@container (max-width: 34rem) {
  .hint { bottom: 0.3rem; left: 0.2rem; font-size: 0.72rem }
  .news { top: 0.5rem; left: 0.3rem; max-width: min(50%, 100% - 12.5rem); font-size: 0.85rem; line-height: 1.2 }
}

.covered canvas { display: none }

/* The news takes the place of the sheet's title for a while, so that it hides no card. */
.covered .news { inset: 0.75rem 11.5rem auto; max-width: none; padding: 0; font-size: min(1.1rem, (100cqw - 23rem) / 21); line-height: 1.7rem; text-align: center; background: var(--night) }

@container (max-width: 39rem) {
  .covered .news { inset: 2.6rem 0 auto; font-size: min(1.1rem, 5cqw) }
}
