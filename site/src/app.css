/* The grid is the first screen. The board shrinks to fit in it, and the panels may run on below.
   It stops at --least-board, and then the rest runs on too. These first rules are for a large
   window, where the panels are beside the board. */
main {
  --edge: 1rem;
  --least-board: calc(180px + 2 * var(--frame-width));
  display: grid;
  grid-template:
    "header header" auto
    "floor panels" minmax(0, 1fr)
    / minmax(0, clamp(26rem, 100dvh - 9rem, 52rem)) clamp(21rem, 34vw, 29rem);
  justify-content: center;
  align-content: start;
  gap: 0.9rem 1.5rem;
  height: 100dvh;
  padding: var(--edge);
  background: none;
}

header { grid-area: header; display: flex; flex-wrap: wrap; align-items: center; gap: 0.5rem 1rem }
h1 { margin: 0 auto 0 0; color: var(--gold); font-size: clamp(1.4rem, 2.4vw, 2rem); letter-spacing: 0 }
.courts { display: flex; flex-wrap: wrap; gap: 0.25rem 0.5rem }
.floor { grid-area: floor; display: flex; flex-direction: column; gap: 0.75rem }
.board { display: grid; width: 100%; min-height: 0; aspect-ratio: 1 }
.panels { grid-area: panels; align-self: start; display: grid; grid-template-columns: 100%; align-content: start; gap: 0.9rem; padding-bottom: var(--edge) }

/* The board's shadow falls behind the tools, even while it's pinned. */
.tools { position: relative }

.notice {
  display: grid;
  grid-template-columns: 1fr auto;
  align-items: center;
  margin-top: 0.4rem;
  padding: 0.25rem 0.25rem 0.25rem 0.75rem;
  border: 1px solid var(--gold);
  border-radius: 10px;
  background: var(--panel);
}

.notice p { margin: 0; color: white; font-size: 0.875rem; line-height: 1.3 }

/* A large window. The panels are drawn as supposition, counsel and thrones, but here the thrones lead. */
@media (width > 48rem) and (height > 35rem) {
  .thrones { order: -1 }

  /* If the panels bring a scroll bar, it takes the place of the padding, so the board doesn't move. */
  main { padding-inline-end: max(0px, var(--edge) - (100vw - 100%)) }
}

/* A phone, either way up. The panels run on below the screen, so counsel that can wait goes last. */
@media (max-width: 48rem), (max-height: 35rem) {
  .counsel:not(.urgent) { order: 1 }
  .panels { gap: 0.5rem }

  /* The picker takes the header's second row, and the board and its tools are placed separately. */
  .courts { order: 1; width: 100% }
  .floor { display: contents }
  .board { grid-area: board }
  .tools { grid-area: tools }
}

/* An upright phone has everything in one column. */
@media (max-width: 48rem) {
  main {
    --edge: 0.6rem;
    grid-template:
      "header" auto
      "board" minmax(var(--least-board), max-content)
      "tools" auto
      "panels" var(--kept-for-panels, 0)
      / minmax(0, 34rem);
    row-gap: 0.75rem;
  }

  /* The board is a little nearer to its tools than they are to the rest. */
  header, .tools { margin-bottom: 0.15rem }
  .board { max-height: 100% }
}

/* A tall phone always keeps room for a supposition and the top of a hint, so the board needn't move. */
@media (max-width: 26rem) and (min-height: 48rem) {
  main { --kept-for-panels: 11.25rem }
  .panels { margin-top: -0.5rem }
}

/* On a phone that's on its side, the board has the full height, and all the rest scrolls beside it. */
@media (max-height: 35rem) and (min-width: 32rem) {
  main {
    --edge: 0.5rem;
    grid-template:
      "board header" auto
      "board tools" auto
      "board panels" 1fr
      / max(var(--least-board), min(100dvh - 1rem, 100vw - 18rem)) minmax(0, 29rem);
    gap: 0.5rem 0.75rem;
    height: auto;
  }

  header { gap: 0.25rem }
  header, .tools { margin-bottom: 0 }
  h1 { font-size: 1.1rem }
  .board { align-self: start; position: sticky; top: min(var(--edge), 100dvh - var(--least-board)) }
  .panels { padding-bottom: 0 }
}
