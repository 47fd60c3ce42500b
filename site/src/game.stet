// The open court and the marks on it, as the views read them. They're worked out from the save, and
// changed by moves.stet.
import ./address
import ./presses
import ./puzzles { Puzzle }
import ./saves
import ./seats { seats_of }
import ./verdict

pub live answer = Puzzle(address.court_id.rank, address.court_id.number).answer
pub live court = @answer.court
pub live grid = @court.grid

pub live attempt = saves.progress.restore(address.court_id, @answer)
pub live position = @attempt.position
pub live is_solved = verdict.is_solved(@position)

// The page shows a drag's marks, and judges them, before the pointer is let go. A key or another
// tab may solve the court meanwhile, and then the drag counts for nothing.
pub live shown_attempt = if presses.stroke is some(it) and it.is_drag() and not @is_solved {
  it.applied_to(@attempt)
} else {
  @attempt
}

pub live shown = @shown_attempt.position
pub live seats = seats_of(@shown)
