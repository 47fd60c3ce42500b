.frame {
  width: 100cqmin;
  margin-inline: auto;
  padding: var(--frame-width);
  border-radius: 14px;
  background: linear-gradient(145deg, #f7dc8a, var(--old-gold) 45%, #e6b94d 70%, #8a5d12);
  box-shadow: 0 18px 50px #0009;
}

.frame.supposing { background: repeating-linear-gradient(135deg, var(--supposed) 0 10px, var(--ink) 10px 20px) }

svg { display: block; width: 100%; border-radius: 8px; user-select: none; touch-action: pinch-zoom; cursor: pointer }

.tile { --stone: var(--flagstone); fill: var(--stone); transition: fill 0.35s; shape-rendering: crispEdges }
.tile.shaded { --stone: #ecdec2 }
.seat:not(.unsettled) .tile { fill: color-mix(in oklab, var(--robe) 30%, var(--stone)) }
.shadow { fill: #33233a26 }

.tally { fill: var(--ink); font: 700 14px var(--font-sans); text-anchor: middle }
.tally rect { fill: var(--linen); stroke: var(--ink); stroke-width: 1 }
.tally.wrong { fill: var(--alarm) }

svg:focus { outline: none }
.cursor { fill: none; stroke-width: 4 }
svg:focus-visible .cursor, svg:focus .cursor.in-use { stroke: var(--ink) }

/* A cheer runs across a solved court, from corner to corner. */
.solved { box-shadow: 0 0 45px #f0c24f66; transition: box-shadow 1s }
.solved svg { cursor: default }

@media (prefers-reduced-motion: no-preference) {
  .solved :global(.figure), .solved :global(.shield) { animation: cheer 1.1s calc(var(--diagonal) * 80ms) 3 }
}

@keyframes cheer { 20% { translate: 0 -11px } 40% { translate: 0 0 } }
