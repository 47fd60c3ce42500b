.veil { fill: var(--night); opacity: 0.55; shape-rendering: crispEdges }
.star { fill: var(--gold); stroke: var(--ink); stroke-width: 1.4; stroke-linejoin: round }
.subject { fill: none; stroke: #e09a00; stroke-width: 5 }
.proposal { --house: #c98400 }
.proposal.wrong_arrow { --house: var(--alarm) }
.outline path { stroke: var(--house); stroke-width: 2.5; stroke-linecap: round }

.name-tag {
  fill: white;
  stroke: var(--ink);
  stroke-width: 4;
  stroke-linejoin: round;
  paint-order: stroke;
  font: 700 min(7px + var(--side) * 1.4px, 100px / var(--letters)) var(--font-sans);
  text-anchor: middle;
}

@media (forced-colors: active) {
  .veil { opacity: 0.3 }
}

@media (prefers-reduced-motion: no-preference) {
  .proposal { animation: beckon 0.7s infinite alternate }
}

@keyframes beckon { to { opacity: 0.45 } }
