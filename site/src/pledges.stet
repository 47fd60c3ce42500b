// The followers that each throne is promised, by the numbers that its supporters wear.
import ./court { Rival }
import ./position { Position }
import ./verdict { support }

// Hints take a number at its word, but here a following that has outgrown one counts in full.
fn brings(backs: [Int?], numbers: [Int?], cell: Int) -> Int {
  1 + max(numbers[cell] else 0, brought_to(backs, numbers, cell))
}

// All that a leader's direct backers bring. It starts from a throne, so it never meets a circle.
fn brought_to(backs: [Int?], numbers: [Int?], leader: Int) -> Int {
  var total = 0
  for cell, backed in backs {
    if backed == leader { total += brings(backs, numbers, cell) }
  }

  total
}

pub fn promise(position: Position, rival: Rival) -> Int {
  court = position.court
  brought_to(position.backs(), court.numbers, court.throne(rival)) - support(position, rival)
}
