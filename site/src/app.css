main { max-width: 44rem; margin: auto; padding: 1rem; background: none }
h1 { color: var(--gold) }
