.instruments {
  grid-area: gauges;
  display: flex;
  align-items: center;
  gap: 1rem;
  padding: 0.5rem 1rem 0.5rem 0.5rem;
  border-radius: 1rem;
  background: var(--paper);
  box-shadow: var(--shadow);
}

.close-up { flex: none; width: 5.6rem; height: 5.6rem; border-radius: 0.6rem; background: #23304d }
.gauges { flex: 1; display: grid; grid-template-columns: repeat(4, minmax(0, 1fr)); gap: 0.7rem 1rem }
.gauge > span { display: flex; justify-content: space-between; font-size: 0.85rem; white-space: nowrap }
.gauge b { font-variant-numeric: tabular-nums }
.scale { position: relative; height: 1rem; overflow: hidden; border-radius: 0.3rem; background: #f3e8cc }
.band { position: absolute; inset-block: 0 }
.level { position: absolute; inset: 0 auto 0 0; background: #f0a81c }
.pace .level, .skin .level { inset-block: 30%; border-radius: 0 1rem 1rem 0; background: var(--ink) }
.pace .band { background: #7cc467 }
.skin .band { background: #ee7f68 }

@media (max-width: 900px), (max-height: 560px) {
  .instruments { gap: 0.6rem; padding: 0.4rem 0.7rem 0.4rem 0.4rem }
  .gauges { gap: 0.3rem 0.6rem; --route-height: 0.9rem }
  .gauge > span { font-size: 0.7rem }
  .scale { height: 0.75rem }
}

@media (max-width: 600px) and (orientation: portrait) {
  .gauges { grid-template-columns: repeat(2, minmax(0, 1fr)) }
}

@media (orientation: landscape) and ((max-width: 900px) or (max-height: 560px)) {
  .instruments { padding-left: 0.7rem }
  .close-up { display: none }
}
