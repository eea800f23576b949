.menu {
  position: absolute;
  top: 50%;
  left: 4vw;
  width: min(27rem, 46vw);
  max-height: calc(100% - 1.5rem);
  translate: 0 -50%;
}

h1 { font-size: 2.3rem; font-weight: 800; line-height: 1.05; color: var(--red) }
h1 span { font-size: 0.55em; font-style: italic; font-weight: 400; color: var(--ink) }
ol { display: grid; gap: 0.4rem; padding: 0; list-style: none; counter-reset: field }
li { margin: 0; counter-increment: field }

li button {
  display: grid;
  grid-template-columns: auto 1fr auto;
  align-items: center;
  gap: 0.8rem;
  width: 100%;
  padding: 0.5rem 0.8rem;
  border: 2px solid var(--rule);
  border-radius: var(--radius);
  background: #fffdf7;
  text-align: start;
}

li button:hover { border-color: var(--gold); background: #fff1c4 }

li button::before {
  content: counter(field);
  width: 2rem;
  border-radius: 50%;
  background: var(--gold);
  font: 700 1rem / 2rem var(--font-heading);
  text-align: center;
}

.prizes { display: flex; align-items: center; gap: 0.5rem }
li :global(.medal) { margin-block: -0.3em; font-size: 1.15em }
li :global(.stars) { font-size: 1.1rem }
small, .keys { display: block; font-size: 0.8rem; color: var(--faint) }

@media (orientation: portrait) {
  .menu { top: 0.75rem; left: 50%; width: min(27rem, 100% - 1.5rem); translate: -50% 0 }
}

@media (max-width: 600px), (max-height: 560px) {
  .menu { gap: 0.6rem; padding: 1rem; font-size: 0.85rem; line-height: 1.35 }
  h1 { font-size: 1.7rem }
  ol { gap: 0.25rem }
  li button { gap: 0.4rem; padding: 0.3rem 0.5rem }
  .prizes { gap: 0.2rem }
  li :global(.medal) { font-size: 1em }
  li :global(.stars) { font-size: 0.9rem }
  li button::before { width: 1.6rem; line-height: 1.6rem }
  small, .keys { display: none }
}
