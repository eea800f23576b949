.route { display: flex; align-items: center; gap: 0.5rem; grid-column: 1 / -1 }
.route > svg { flex: 1; width: 0; height: var(--route-height, 1.3rem); border-radius: 0.3rem; background: #f3e8cc }
.route.driving > svg { height: calc(var(--route-height, 1.3rem) * 1.3); overflow: visible }
.driven { fill: #dcc69a }
.leg { fill: #e8940f }
.leg.scorched { fill: #33201a }
.shade { fill: #3d5a80; opacity: 0.45 }
.shade.moving { opacity: 0.16 }
.molehill { fill: #5c3a20 }
.ghost-mark { stroke: #6a35c2; stroke-width: 3px; stroke-linecap: round; vector-effect: non-scaling-stroke }

.to-go {
  display: flex;
  justify-content: end;
  align-items: center;
  gap: 0.3rem;
  min-width: var(--to-go-width, 4.2rem);
  font-size: 0.8rem;
  font-weight: 700;
}
