// The panel that gives an open supposition's premise, and its three endings.
import ./attempt { Ending }
import ./game
import ./moves
import ./wording { supposing }

pub view Supposing() {
  attempt = game.shown_attempt

  <div class="announcer" aria-live="polite">
    if attempt.is_supposing() {
      <section id="supposition" aria-label="Supposition">
        <p>{supposing(game.court, attempt.premise)}</p>
        <div class="endings">
          for ending in Ending.all {
            <button disabled={not attempt.can_end(ending)} on.click={moves.end_supposition(ending)}>
              {ending.label}
            </button>
          }
        </div>
      </section>
    }
  </div>
}
