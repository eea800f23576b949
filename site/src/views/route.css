.route { display: flex; align-items: center; gap: 0.5rem; grid-column: 1 / -1 }
.route > svg { flex: 1; width: 0; height: var(--route-height, 1.3rem); border-radius: 0.3rem; background: #f3e8cc }
.driven { fill: #dcc69a }
.leg { fill: #e8940f }
.leg.scorched { fill: #33201a }

.to-go {
  display: flex;
  justify-content: end;
  align-items: center;
  gap: 0.3rem;
  min-width: var(--to-go-width, 4.2rem);
  font-size: 0.8rem;
  font-weight: 700;
}
