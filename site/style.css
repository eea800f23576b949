@import "stet/look";

@palette { color: #c2412d; gray: warm }

:root {
  --radius: 0.7rem;
  --font-heading: "Rockwell", "Roboto Slab", Georgia, "DejaVu Serif", serif;
  --paper: #fff8e7;
  --ink: #3b2a1e;
  --faint: #6f5a47;
  --rule: #e6d5b0;
  --gold: #f6c343;
  --red: #c2412d;
  --shadow: 0 0.2rem 0 #3b2a1e40, 0 0.6rem 1.6rem #3b2a1e30;
}

main {
  position: fixed;
  inset: 0;
  overflow: hidden;
  color: var(--ink);
}

.stage {
  position: absolute;
  inset: 0;
  width: 100%;
  height: 100%;
}

.stage.draggable { cursor: ew-resize }

/* The verdict is on the right of a wide window, and at the bottom of a tall one. */
.over-table { position: absolute; inset: 0.5rem auto auto 0.5rem; max-width: calc(60% - 1rem) }

@media (orientation: portrait) {
  .over-table { max-width: calc(100% - 1rem) }
}

.paper {
  display: grid;
  gap: 0.9rem;
  padding: 1.5rem;
  overflow-y: auto;
  border-radius: 1.2rem;
  background: var(--paper);
  color: var(--ink);
  box-shadow: var(--shadow);
}

.paper > * { margin: 0 }
.paper.pause { width: 18rem; text-align: center }

/* Here the buttons go two to a row, so that all four are in sight. */
@media (max-height: 420px) {
  .paper.pause { grid-template-columns: 1fr 1fr; gap: 0.5rem; padding: 1rem }
  .paper.pause > :not(button) { grid-column: 1 / -1 }
}
