// All that a player can do to change the marks, or to open another court.
import ./address
import ./attempt { Attempt, Ending }
import ./game
import ./hinting
import ./history
import ./position { Change, Position }
import ./presses
import ./progress { CourtId }
import ./saves
import ./strokes { Stroke }

pub fn mark(cell: Int, change: Change) { play(it => it.apply(cell, change)) }

pub fn draw(stroke: Stroke) { play(it => it = stroke.applied_to(it)) }

pub fn suppose() { play(it => it.suppose()) }

// A key can do this during a drag, whose marks then share the fate of the other supposed ones.
pub fn end_supposition(ending: Ending) {
  play(it => {
    if not game.shown_attempt.can_end(ending) { return }
    it = game.shown_attempt
    it.end(ending)
    presses.cancel()
  })
}

pub fn follow_hint() {
  advised = hinting.hint else return
  play(it => {
    // If the hint has just gone, the supposition may not be the one that it was about.
    if advised.ends_supposition() and hinting.hint is none { return }
    it = advised.followed(it)
  })
}

pub fn start_over() { take_step(it => it = Attempt(Position(game.court))) }

pub fn undo() { save(() => history.step_back()) }

pub fn redo() { save(() => history.step_forward()) }

// Makes a move, unless the court is solved.
fn play(move: fn(edit Attempt)) {
  take_step(it => if not game.is_solved { move(edit it) })
}

// A change is one step for Undo, unless it leaves the attempt as it was.
fn take_step(change: fn(edit Attempt)) {
  save(() => {
    var next = game.attempt
    change(edit next)
    if next == game.attempt { return none }
    history.record()
    some(next)
  })
}

// Another tab may have saved unheard, so decide what to save inside `choose`, and not before.
fn save(choose: fn() -> Attempt?) {
  if not saves.store(address.court_id, choose) { return }
  history.note_saved()
  hinting.dismiss()
}

pub fn open(id: CourtId) {
  if id == address.court_id { return }
  saves.note_opened(id)
  cancel_drag_and_hint()
  history.forget()
  address.go_to(id)
}

pub fn cancel_drag_and_hint() {
  presses.cancel()
  hinting.dismiss()
}
