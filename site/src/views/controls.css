.pedals { display: flex; gap: 0.5rem }
.tilting { grid-area: tilting }
.rolling { grid-area: rolling; justify-content: end }

.pedal, .splash {
  display: grid;
  place-content: center;
  justify-items: center;
  gap: 0.2rem;
  border-radius: 1rem;
  background: var(--paper);
  box-shadow: var(--shadow);
  font-size: 0.8rem;
  font-weight: 700;
  pointer-events: auto;
  touch-action: none;
}

.pedal { width: min(4.8rem, 21vw); height: 4.4rem }
.pedal :global(svg) { width: 1.6rem; height: 1.6rem }
.pedal[aria-pressed="true"] { translate: 0 0.2rem; background: var(--gold); box-shadow: none }

/* It's above Go, and apart from it, so that a thumb can reach it but won't slip onto it. */
.splash {
  grid-area: splash;
  place-self: end;
  gap: 0;
  width: min(4.8rem, 21vw);
  height: 3.2rem;
  background: #c9ecff;
}

.splash:disabled { background: #ddd9d0; box-shadow: none; opacity: 0.75 }
.splash :global(svg) { width: 1.2rem; height: 1.2rem }

@media (max-height: 560px) {
  .splash { width: 4rem; height: min(2.75rem, 23vh); font-size: 0.7rem }
  .pedal { width: 4rem; height: 3.8rem; font-size: 0.7rem }
}

/* Here the gauges are between the pedals, and need the room. */
@media (orientation: landscape) {
  .pedal, .splash { max-width: 8.5vw }
}
