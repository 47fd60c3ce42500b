/* The board is square, and as large as the window's height allows. */
main {
  display: grid;
  grid-template:
    "header header" auto
    "floor thrones" auto
    "floor counsel" 1fr
    / minmax(0, clamp(26rem, 100dvh - 9rem, 52rem)) clamp(21rem, 34vw, 29rem);
  justify-content: center;
  gap: 0.9rem 1.5rem;
  padding: 1rem;
  background: none;
}

header { grid-area: header; display: flex; flex-wrap: wrap; align-items: center; gap: 0.5rem 1rem }
h1 { margin: 0 auto 0 0; color: var(--gold); font-size: clamp(1.4rem, 2.4vw, 2rem); letter-spacing: 0 }
.courts { display: flex; flex-wrap: wrap; gap: 0.25rem 0.5rem }
.floor { grid-area: floor; display: grid; grid-template-columns: 100%; align-content: start; gap: 0.75rem }
.thrones { grid-area: thrones }
.advice { grid-area: counsel }

@media (max-width: 48rem) {
  main { grid-template: "header" "floor" "thrones" "counsel" / minmax(0, 34rem); padding: 0.6rem }
  .counsel-first { grid-template-areas: "header" "floor" "counsel" "thrones" }
  .courts { order: 1; width: 100% }
}
