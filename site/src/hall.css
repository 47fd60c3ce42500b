.hall {
  --height: max(13rem, 100dvh - 31rem);
  padding: 0.75rem 0.75rem 0.6rem;
  border: 1px solid var(--panel-edge);
  border-radius: 14px;
  background: var(--panel);
  container-type: inline-size;
}

/* The plaques stay under their towers, however little height there is for the drawing. */
svg, .plaques { width: min(100%, 1.4 * var(--height)); margin-inline: auto }
svg { display: block }

.window { fill: var(--house); fill-opacity: 0.2; stroke: var(--panel-edge); stroke-width: 3; transition: 0.8s }
.met .window { fill-opacity: 0.7; stroke: var(--gold) }
.goal { stroke: var(--gold); stroke-width: 1.5; stroke-dasharray: 5 4; opacity: 0.75 }
.ground, .stool { fill: #5b4a86 }
.litter { fill: var(--old-gold); stroke: var(--ink) }

.plaques { display: grid; grid-template-columns: repeat(3, 1fr); margin-block: 0.4rem 0; padding: 0; text-align: center; container-type: inline-size }
.plaques li { display: grid; align-content: start; margin: 0; line-height: 1.3 }
.name { color: color-mix(in oklab, var(--robe), white 35%); font: 600 1.05rem var(--font-heading) }
.count { font-weight: 600 }
.count em { color: var(--trouble); font-size: 0.8em; font-style: normal }
.promise { color: var(--fine-print); font-size: clamp(0.6875rem, 3.7cqi, 0.8125rem) }

.ledger { margin: 0.4rem 0 0; color: var(--fine-print); font-size: clamp(0.75rem, 4.1cqi, 0.875rem); text-align: center }
.ledger b { color: color-mix(in oklab, var(--robe), white 35%) }

/* The longest wording lies unseen behind the real one, so its room is kept in any font and width. */
.promise, .ledger { display: grid }
.promise > span, .ledger > span { grid-area: 1 / 1 }
.promise::before, .ledger::before { grid-area: 1 / 1; visibility: hidden }
.promise::before { content: "000 more promised" }
.ledger::before { content: "00 + 00 + 00 + 00 promised + 00 free = 00 courtiers" }

@media (max-width: 48rem) {
  .hall { --height: 13rem }
}

@media (prefers-reduced-motion: no-preference) {
  .throne, .bearer { transition: translate 0.6s cubic-bezier(0.3, 1.35, 0.5, 1) }
  .bearer { animation: arrive 0.5s }
}

@keyframes arrive { from { opacity: 0 } }
