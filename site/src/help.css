.help { width: 36rem; border: 1px solid var(--old-gold); background: var(--panel); color: var(--prose) }
.help[open] { display: grid; grid-auto-rows: max-content; gap: 0.75rem }
h2, p, ul, svg, details, button { margin: 0 }
h2 { color: var(--gold); font: 600 1.6rem var(--font-heading); outline: none }
p { color: inherit }
h3, b { color: white }
svg { width: 100%; border-radius: 10px; background: var(--flagstone) }
path { fill: var(--house) }
