.arrow, .cross { stroke: #fffaf0; stroke-width: 3; stroke-linejoin: round; paint-order: stroke }
.arrow { fill: var(--house); transition: fill 0.35s }
.cross { fill: #8c2f24 }
.preview { opacity: 0.4 }

@media (prefers-reduced-motion: no-preference) {
  .circling .arrow { animation: alarm 0.6s infinite alternate }
}

@keyframes alarm { to { fill: #ff9b3d } }
