// A press on the board, from the pointer's landing to its release. It takes this course:
//
// 1. stray_presses.stet hears it first, and stops it there if it isn't meant as a move.
// 2. board.stet finds the spot that's under the pointer, and calls the functions here.
// 3. `begin` starts a stroke, and has hold.stet keep the board still until the pointer is let go.
// 4. `move_to` extends the stroke, by the rules in strokes.stet. game.stet shows its marks at once.
// 5. `release` hands it to moves.stet, which saves it as one step. Or `cancel` drops it unsaved.
import ./game
import ./hold
import ./moves
import ./strokes { Spot, Stroke }
import ./tools

const main_button = 0
const right_button = 2

pub var stroke: Stroke? = none

pub fn is_drawing_button(event: PointerEvent) -> Bool {
  event.button == main_button or event.button == right_button
}

pub fn begin(event: PointerEvent, spot: Spot) {
  tools.note_shift(event.shift)
  tool = if event.button == right_button { tools.chosen.other() } else { tools.for_pointer }
  hold.begin(event.id)
  if not game.is_solved { @stroke = Stroke(event.id, tool, spot) }
}

pub fn move_to(event: PointerEvent, spot: Spot?) {
  tools.note_shift(event.shift)
  var moved = @stroke else return
  if moved.pointer != event.id { return }
  moved.move_to(game.court, spot)
  @stroke = moved
}

pub fn release(event: PointerEvent) {
  finished = @stroke else return
  if finished.pointer != event.id { return }
  moves.draw(finished)
  @stroke = none
}

pub fn cancel() { @stroke = none }
