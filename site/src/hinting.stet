// The hint that's on the page, if any, and which of its reasons is chosen.
import ./attempt { Attempt }
import ./game
import ./hints { hint_for }
import ./rebuttals { Rebuttal, rebuttals_of }

// A hint is about one position, and goes away as soon as another is shown.
var asked_at: Attempt? = none
pub var chosen_rebuttal = 0

pub live hint = if @asked_at == game.shown_attempt {
  hint_for(game.shown_attempt, game.answer)
} else {
  none
}

pub live rebuttals: List<Rebuttal> = if @hint is some(it) {
  rebuttals_of(game.shown, it)
} else {
  []
}

pub fn ask() {
  @asked_at = game.attempt
  @chosen_rebuttal = 0
}

pub fn choose_rebuttal(index: Int) { @chosen_rebuttal = index }

pub fn dismiss() { @asked_at = none }
