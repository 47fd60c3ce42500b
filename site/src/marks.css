.arrow, .cross { stroke: var(--linen); stroke-width: 3; stroke-linejoin: round; paint-order: stroke }
.arrow { fill: var(--house); transition: fill 0.35s }
.cross { fill: var(--cross) }

/* A supposed mark is hollow, and the premise lies on a disc. */
.arrow.supposed { fill: var(--linen); stroke: var(--house); stroke-width: 5; transition: stroke 0.35s }
.cross.supposed { fill: var(--linen); stroke: var(--cross); stroke-width: 4 }
.halo { fill: var(--supposed); stroke: var(--ink); stroke-width: 1.5 }

.preview { opacity: 0.4 }

@media (prefers-reduced-motion: no-preference) {
  .circling .arrow { animation: alarm 0.6s infinite alternate }
  .circling .arrow.supposed { animation-name: hollow-alarm }
}

@keyframes alarm { to { fill: var(--pulse) } }
@keyframes hollow-alarm { to { stroke: var(--pulse) } }
