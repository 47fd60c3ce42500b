.figure { stroke: var(--ink); stroke-width: 1.4; stroke-linejoin: round; stroke-linecap: round }
.robe { fill: var(--robe); transition: fill 0.35s }
.trim { fill: var(--house); transition: fill 0.35s }
.linen { fill: var(--linen) }
.gilt { fill: var(--gold) }

.features { fill: var(--ink); stroke: none; transition: translate 0.2s }
.mouth { fill: none; stroke: var(--ink); stroke-width: 1.1 }

.shield path { fill: #fffdf7; stroke: var(--ink); stroke-width: 1.8; stroke-linejoin: round; transition: fill 0.25s }
.shield text { fill: var(--ink); font: 800 24px var(--font-sans); text-anchor: middle }
.shield text.long { font-size: 21px; letter-spacing: -1px }
.met path { fill: var(--gold) }
.too_large path, .too_small path { fill: var(--alarm) }
.too_large text, .too_small text { fill: white }
