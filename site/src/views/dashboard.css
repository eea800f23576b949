.top-bar, .dashboard {
  position: absolute;
  gap: 0.5rem;
  padding: clamp(0.5rem, 2vmin, 1rem);
  pointer-events: none;
  -webkit-user-select: none;
  user-select: none;
}

.top-bar { inset: 0 0 auto; display: grid; grid-template-columns: 1fr repeat(3, auto); align-items: start }
.top-bar > :global(button) { border: 0; background: var(--paper); box-shadow: var(--shadow); pointer-events: auto; touch-action: none }
.readouts { grid-column: 1 / -1; display: flex; justify-content: space-between; align-items: start; gap: 0.5rem }
h1 { margin: 0 auto 0 0; font-size: 1.3rem; color: white; text-shadow: 0 2px 3px #14224d99 }

/* Nothing behind the pause dialog can be pressed, so the dialog has buttons of its own. */
.top-bar.paused :global(button) { visibility: hidden }

.dashboard {
  inset: auto 0 0;
  display: grid;
  grid-template: ". hint splash" auto "tilting gauges rolling" auto / 1fr minmax(0, 42rem) 1fr;
  align-items: end;
}

@media (orientation: portrait) {
  .readouts { flex-direction: column }
  .dashboard { grid-template: ". splash" "hint hint" "gauges gauges" "tilting rolling" / 1fr 1fr }
}

.hint {
  grid-area: hint;
  justify-self: center;
  margin: 0;
  padding: 0.2rem 0.9rem;
  border-radius: 2rem;
  background: #2a2018d0;
  color: white;
  font-size: clamp(0.75rem, 3.4vmin, 1rem);
  font-weight: 700;
}

.hint.urgent { background: var(--red) }

/* On a phone that's held sideways, the hint would cover the cart. */
@media (orientation: landscape) and (max-height: 560px) {
  .hint { position: fixed; inset: 0.7rem 0 auto }
  h1 { max-width: calc(50vw - 12rem); font-size: min(1.3rem, 2.8vw) }
}
