.stars { display: inline-flex; gap: 0.1em; color: #d3c098; line-height: 1 }
.stars :global(svg) { width: 1.1em; height: 1.1em }
.earned { color: #d98c0a }
.earned :global(svg) { fill: var(--gold) }
