// The followers that each throne is promised, by the numbers that its supporters wear.
import ./court { Rival }
import ./position { Position }
import ./verdict { support, unsettled }

// Hints take a number at its word, but here a following that has outgrown one counts in full.
fn brings(backs: [Int?], numbers: [Int?], cell: Int) -> Int {
  1 + max(numbers[cell] else 0, brought_to(backs, numbers, cell))
}

// All that a leader's direct backers bring. It starts from a throne, so it never meets a circle.
fn brought_to(backs: [Int?], numbers: [Int?], leader: Int) -> Int {
  var total = 0
  for cell, backed in backs {
    if backed == leader { total += brings(backs, numbers, cell) }
  }

  total
}

pub fn promise(position: Position, rival: Rival) -> Int {
  court = position.court
  brought_to(position.backs(), court.numbers, court.throne(rival)) - support(position, rival)
}

// What's to be said of the courtiers whose support reaches no throne yet.
pub type Outlook =
  | unpromised(unsettled: Int)
  | shared(promised: Int, free: Int)
  // Wrong arrows can promise more courtiers than there are left.
  | overpromised(unsettled: Int, promised: Int)

pub fn outlook(position: Position) -> Outlook {
  promised = promise(position, :queen) + promise(position, :duke) + promise(position, :bishop)
  left = unsettled(position)
  if promised == 0 { return :unpromised(left) }
  if promised > left { :overpromised(left, promised) } else { :shared(promised, left - promised) }
}
