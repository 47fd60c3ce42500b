.arrow, .cross { stroke: #fffaf0; stroke-width: 3; stroke-linejoin: round; paint-order: stroke }
.arrow { fill: var(--house); transition: fill 0.35s }
.cross { fill: #8c2f24 }

/* A supposed mark is hollow, and the premise lies on a disc. */
.arrow.supposed { fill: #fffaf0; stroke: var(--house); stroke-width: 5; transition: stroke 0.35s }
.cross.supposed { fill: #fffaf0; stroke: #8c2f24; stroke-width: 4 }
.halo { fill: var(--supposed); stroke: var(--ink); stroke-width: 1.5 }

.preview { opacity: 0.4 }

@media (prefers-reduced-motion: no-preference) {
  .circling .arrow { animation: alarm 0.6s infinite alternate }
  .circling .arrow.supposed { animation-name: hollow-alarm }
}

@keyframes alarm { to { fill: #ff9b3d } }
@keyframes hollow-alarm { to { stroke: #ff9b3d } }
