// The steps that Undo and Redo can take in the open court.
import extra/undo { History }
import ./attempt { Attempt }
import ./game

var steps = History<Attempt>.new()
var last_saved_here: Attempt? = none

pub live can_undo = @steps.can_undo()
pub live can_redo = @steps.can_redo()

// Makes the attempt as it stands the one that Undo goes back to.
pub fn record() { @steps.record(game.attempt) }

pub fn step_back() -> Attempt? {
  var earlier = copy game.attempt
  if @steps.undo(edit earlier) { earlier } else { none }
}

pub fn step_forward() -> Attempt? {
  var later = copy game.attempt
  if @steps.redo(edit later) { later } else { none }
}

pub fn note_saved() { @last_saved_here = game.attempt }

// Undo mustn't erase another tab's marks, but a save that leaves this court alone is no matter.
pub fn forget_if_stale() {
  if @last_saved_here != game.attempt { forget() }
}

pub fn forget() { @steps.clear() }
