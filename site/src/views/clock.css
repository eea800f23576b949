.clock {
  display: grid;
  grid-template-columns: auto auto;
  justify-content: space-between;
  align-items: baseline;
  gap: 0.1em 0.8em;
  padding: 0.35em 0.7em;
  border-radius: var(--radius);
  background: var(--paper);
  box-shadow: var(--shadow);
  font-size: clamp(0.75rem, 3vmin, 1rem);
  font-variant-numeric: tabular-nums;
  line-height: 1.25;
  white-space: nowrap;
}

.elapsed { font-size: 1.3em }
.goal { grid-column: 1 / -1; display: flex; align-items: center; gap: 0.4em }
.goal :global(.medal) { font-size: 0.7em }
