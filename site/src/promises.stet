// The followers that the hall says each throne is promised, by the numbers that its supporters
// wear. A following that has outgrown its number counts in full. Deduction takes the number at its
// word instead, so `Survey.assured` is a different figure, and neither can stand in for the other.
import ./court { Rival }
import ./position { Position }
import ./proofs/answers { solution_finishes }
import ./proofs/promise_facts {
  all_who_are_brought_come, gathered, heads_are_brought, with_own_party,
}
import ./proofs/tallies { backer_has_tree, end_has_tree, is_tree }
import ./proofs/verdict_facts { followings_add_up }
import ./verdict { is_solved, support, unsettled }

fn brings(backs: [Int?], numbers: [Int?], cell: Int) -> Int {
  proved require is_tree(backs, cell), numbers.size == backs.size, 0 <= cell < backs.size
  claim result == with_own_party(numbers, cell, gathered(backs, numbers, cell))

  1 + max(numbers[cell] else 0, brought_to(backs, numbers, cell))
}

// All that a leader's direct backers bring. It starts from a throne, so it never meets a circle.
fn brought_to(backs: [Int?], numbers: [Int?], leader: Int) -> Int {
  proved require is_tree(backs, leader), numbers.size == backs.size
  claim result == gathered(backs, numbers, leader)

  var total = 0
  for cell, backed in backs {
    if backed != leader { continue }
    proof backer_has_tree(backs, cell, leader)
    total += brings(backs, numbers, cell)
  }

  total
}

pub fn promise(position: Position, rival: Rival) -> Int {
  claim result
    == gathered(position.backs(), position.court.numbers, position.court.throne(rival))
      - support(position, rival)
  claim result >= 0

  court = position.court
  proof end_has_tree(position.backs(), court.throne(rival))
  proof heads_are_brought(position.backs(), court.numbers, court.throne(rival))
  brought_to(position.backs(), court.numbers, court.throne(rival)) - support(position, rival)
}

// Crosses make no difference, and the answer isn't even at hand.
pub proof fn promises_go_by_arrows(one: Position, other: Position, rival: Rival) {
  require one.court == other.court
  require every cell, mark in one.marks { other.marks[cell].arrow == mark.arrow }
  claim promise(one, rival) == promise(other, rival)

  prove one.backs() == other.backs()
}

spec fn has_right_arrows(position: Position, answer: Position) -> Bool {
  position.court == answer.court
    and is_solved(answer)
    and answer.court.has_numbered_thrones()
    and every cell, mark in position.marks {
      mark.arrow is none or mark.arrow == answer.marks[cell].arrow
    }
}

// While every arrow is right, no throne is promised a follower that it won't get.
pub proof fn promises_come_true(position: Position, answer: Position, rival: Rival) {
  require has_right_arrows(position, answer)

  spec sure = support(position, rival) + promise(position, rival)
  claim answer.court.numbers[answer.court.throne(rival)] is some(number) and sure <= number
  claim sure <= support(answer, rival)

  solution_finishes(answer, answer)
  all_who_are_brought_come(
    position.backs(),
    answer.court.numbers,
    answer.backs(),
    answer.court.throne(rival),
  )
}

// What's to be said of the courtiers whose support reaches no throne yet.
pub type Outlook =
  | unpromised(unsettled: Int)
  | shared(promised: Int, free: Int)
  // Wrong arrows can promise more courtiers than there are left.
  | overpromised(unsettled: Int, promised: Int)

pub fn outlook(position: Position) -> Outlook {
  spec total = promise(position, :queen) + promise(position, :duke) + promise(position, :bishop)
  spec rest = position.court.courtier_count()
    - support(position, :queen)
    - support(position, :duke)
    - support(position, :bishop)
  claim match result {
    :unpromised(count) => total == 0 and count == rest
    :shared(sure, free) => sure == total > 0 and free >= 0 and sure + free == rest
    :overpromised(count, sure) => sure == total > count and count == rest
  }

  proof followings_add_up(position)
  promised = promise(position, :queen) + promise(position, :duke) + promise(position, :bishop)
  left = unsettled(position)
  if promised == 0 { return :unpromised(left) }
  if promised > left { :overpromised(left, promised) } else { :shared(promised, left - promised) }
}

// It takes a wrong arrow to promise more courtiers than are unsettled.
pub proof fn right_arrows_never_overpromise(position: Position, answer: Position) {
  require has_right_arrows(position, answer)

  spec promised = promise(position, :queen) + promise(position, :duke) + promise(position, :bishop)
  spec now = support(position, :queen) + support(position, :duke) + support(position, :bishop)
  spec at_last = support(answer, :queen) + support(answer, :duke) + support(answer, :bishop)
  claim promised <= at_last - now == unsettled(position)

  followings_add_up(position)
  followings_add_up(answer)
  promises_come_true(position, answer, :queen)
  promises_come_true(position, answer, :duke)
  promises_come_true(position, answer, :bishop)
}
