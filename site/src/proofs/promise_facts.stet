// What courtiers bring to a throne. It's never less than their heads, on any board, and never more
// than the answer gives them, while the arrows are right.
import ../chains { size_of }
import ./answers { is_answer, is_part_of, part_is_forest }
import ./tallies { backer_has_tree, backers_add_up, is_tree, party_of }

// What a courtier brings, if their direct backers bring this much.
pub spec fn with_own_party(numbers: [Int?], cell: Int, from_backers: Int) -> Int {
  worn = if 0 <= cell < numbers.size { numbers[cell] else 0 } else { 0 }
  1 + max(worn, from_backers)
}

// All that a leader's direct backers bring.
pub spec fn gathered(backs: [Int?], numbers: [Int?], leader: Int) -> Int {
  gathered_before(backs, numbers, leader, backs.size)
}

// Comparing followings shows that this comes to an end. It leaves nobody out of a tree, as
// `every_backer_gives` shows.
spec fn gathered_before(backs: [Int?], numbers: [Int?], leader: Int, end: Int) -> Int {
  decreases (size_of(backs, leader), end)

  if not (0 < end <= backs.size) { return 0 }
  cell = end - 1
  earlier = gathered_before(backs, numbers, leader, cell)
  if backs[cell] != some(leader) or size_of(backs, cell) >= size_of(backs, leader) {
    return earlier
  }

  earlier + with_own_party(numbers, cell, gathered_before(backs, numbers, cell, backs.size))
}

// What a direct backer brings, or 0 for anyone else.
spec fn given(backs: [Int?], numbers: [Int?], cell: Int, leader: Int) -> Int {
  if not (0 <= cell < backs.size and backs[cell] == some(leader)) { return 0 }
  with_own_party(numbers, cell, gathered(backs, numbers, cell))
}

proof fn every_backer_gives(backs: [Int?], numbers: [Int?], leader: Int) {
  require is_tree(backs, leader)
  claim gathered(backs, numbers, leader)
    == range_list(0, backs.size).sum(cell => given(backs, numbers, cell, leader))

  first_backers_give(backs, numbers, leader, backs.size)
}

proof fn first_backers_give(backs: [Int?], numbers: [Int?], leader: Int, end: Int) {
  require is_tree(backs, leader), 0 <= end <= backs.size
  decreases end
  claim gathered_before(backs, numbers, leader, end)
    == range_list(0, end).sum(cell => given(backs, numbers, cell, leader))

  if end > 0 { first_backers_give(backs, numbers, leader, end - 1) }
}

pub proof fn heads_are_brought(backs: [Int?], numbers: [Int?], leader: Int) {
  require is_tree(backs, leader)
  decreases size_of(backs, leader)
  claim size_of(backs, leader) <= gathered(backs, numbers, leader)

  prove every cell in 0..backs.size {
    party_of(backs, cell, leader) <= given(backs, numbers, cell, leader)
  } by {
    if backs[cell] == some(leader) {
      backer_has_tree(backs, cell, leader)
      heads_are_brought(backs, numbers, cell)
    }
  }

  // Both figures are sums over the leader's backers, so they can be compared term by term.
  backers_add_up(backs, leader)
  every_backer_gives(backs, numbers, leader)
}

pub proof fn all_who_are_brought_come(drawn: [Int?], numbers: [Int?], truth: [Int?], leader: Int) {
  require is_answer(truth, numbers), is_part_of(drawn, truth)
  decreases size_of(truth, leader)
  claim gathered(drawn, numbers, leader) <= size_of(truth, leader)

  prove every cell in 0..truth.size {
    given(drawn, numbers, cell, leader) <= party_of(truth, cell, leader)
  } by {
    if drawn[cell] == some(leader) { all_who_are_brought_come(drawn, numbers, truth, cell) }
  }

  part_is_forest(drawn, truth)
  backers_add_up(truth, leader)
  every_backer_gives(drawn, numbers, leader)
}
