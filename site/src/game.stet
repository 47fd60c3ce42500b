// The court that's being played, and the moves that change it.
import ./position { Position }
import ./puzzles { Puzzle }
import ./seats { seats_of }

pub var position = Position(Puzzle(:manor, 1).answer.court)

pub live grid = @position.court.grid
pub live seats = seats_of(@position)
