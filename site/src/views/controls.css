.pedals { display: flex; gap: 0.5rem }
.tilting { grid-area: tilting }
.rolling { grid-area: rolling; justify-content: end }

.pedal {
  display: grid;
  place-content: center;
  justify-items: center;
  gap: 0.2rem;
  width: min(4.8rem, 21vw);
  height: 4.4rem;
  border-radius: 1rem;
  background: var(--paper);
  box-shadow: var(--shadow);
  font-size: 0.8rem;
  font-weight: 700;
  pointer-events: auto;
  touch-action: none;
}

.pedal :global(svg) { width: 1.6rem; height: 1.6rem }
.pedal[aria-pressed="true"] { translate: 0 0.2rem; background: var(--gold); box-shadow: none }

@media (max-height: 560px) {
  .pedal { width: 4rem; height: 3.8rem; font-size: 0.7rem }
}

/* Here the gauges are between the pedals, and need the room. */
@media (orientation: landscape) {
  .pedal { max-width: 8.5vw }
}
