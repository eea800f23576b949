.tasting {
  position: absolute;
  top: 50%;
  left: 60%;
  width: min(28rem, 39%);
  max-height: calc(100% - 1rem);
  translate: 0 -50%;
  animation: appear 0.4s;
  --route-height: 3rem;
  --to-go-width: 0;
}

@keyframes appear { from { opacity: 0 } }

h1 { font-size: 2rem; font-weight: 800; line-height: 1.1; color: var(--red) }
.summary { display: flex; flex-wrap: wrap; gap: 0.2rem 0.5rem; justify-content: space-between; align-items: center; color: var(--faint) }
.summary :global(.stars) { font-size: 1.7em }
.award { display: flex; align-items: center; gap: 0.4em; font-weight: 700; line-height: 1.2 }
.award :global(.medal) { font-size: 1.8em }
.counts, .where-next { display: flex; gap: 0.5rem; padding: 0; list-style: none }
.counts li { flex: 1; margin: 0; padding: 0.4rem; border-radius: var(--radius); text-align: center }
.counts b { font: 800 1.9em var(--font-heading) }
.raw { background: hsl(80 32% 82%) }
.done { background: hsl(43 94% 66%) }
.burnt { background: hsl(14 32% 16%); color: var(--paper) }
figcaption { margin-top: 0.3rem; font-size: 0.75rem; color: var(--faint) }
.where-next :global(button) { flex: 1; padding-inline: 0.3rem; white-space: normal }

/* These stay in sight, or focusing one would scroll the verdict out of it. */
.where-next { position: sticky; bottom: 0; background: var(--paper); box-shadow: 0 0.6rem 0 1rem var(--paper) }

@media (orientation: portrait) {
  .tasting { inset: auto auto 0.75rem 50%; width: min(28rem, 100% - 1.5rem); max-height: 53%; translate: -50% 0 }
}

@media (max-width: 900px), (max-height: 560px) {
  .tasting { gap: 0.5rem; padding: 1rem; font-size: 0.85rem; --route-height: 1.6rem }
  h1 { font-size: 1.4rem }
  .award :global(.medal) { font-size: 1.1em }
  .counts b { font-size: 1.4em }
}

/* Here the rest has to scroll, so the medal and the counts come before the advice. */
@media (max-height: 560px), (orientation: portrait) and (max-height: 700px) {
  .summary, h1, .award, .counts { order: -1 }
}

/* Each count keeps to one line, and the rest gives up a little room for the medal. */
@media (max-height: 560px) {
  .tasting { row-gap: 0.25rem; padding-top: 0.5rem }
  .summary { row-gap: 0; line-height: 1.3 }
  .summary :global(.stars) { font-size: 1.3em }
  h1 { font-size: 1.15rem }
  .award { font-size: 0.75rem; line-height: 1.1 }
  .counts { flex-wrap: wrap; gap: 0.25rem }
  .counts li { flex: auto; padding: 0.15rem; white-space: nowrap }
  .counts b { font-size: 1.2em }
}
