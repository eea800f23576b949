.medal { flex: none; width: 1.5em; height: 1.75em; overflow: visible; stroke-linejoin: round }
.ribbon { fill: var(--red) }
.metal { stroke: var(--ink) }
.place { stroke: var(--ink); stroke-width: 1.5 }
.gold .metal { fill: var(--gold) }
.silver .metal { fill: #d9dee4 }
.bronze .metal { fill: #d8935a }
