// What's true of any way of finishing a position. Throughout, `truth[cell]` is whom that cell backs
// in the end.
import ../chains { size_of, supports }
import ../court { Rival }
import ../grid { Direction }
import ../position { Position }
import ../puzzles { is_only_answer }
import ../verdict { is_solved }
import ./chain_facts { first_step }
import ./tallies { Tally, are_true, is_forest, leader_has_more, parties_add_up, total_is_size }
import ./verdict_facts { bearers_are_courtiers, goes_on_from }

// There are no circles, the numbers are true, and every chain ends at someone who wears one.
pub spec fn is_answer(truth: [Int?], numbers: [Int?]) -> Bool {
  is_forest(truth)
    and are_true(numbers, truth)
    and every cell, backed in truth { backed is not none or numbers[cell] is not none }
}

// Whether this is an answer that keeps all of the position's arrows and crosses.
pub spec fn finishes(truth: [Int?], position: Position) -> Bool {
  is_answer(truth, position.court.numbers)
    and every cell, backed in truth { allows(position, cell, backed) }
}

pub spec fn allows(position: Position, cell: Int, backed: Int?) -> Bool {
  require position.court.grid.has(cell)

  if position.is_undecided(cell) {
    backed is not none and any way: Direction { position.choice(cell, way) == backed }
  } else {
    backed == position.backed_by(cell)
  }
}

// Any arrows that the page would accept are an answer in that sense.
pub proof fn solution_finishes(solution: Position, position: Position) {
  require is_solved(solution),
    goes_on_from(solution, position),
    position.court.has_numbered_thrones()
  claim finishes(solution.backs(), position)

  truth = solution.backs()
  prove every cell in 0..truth.size {
    not supports(truth, cell, cell) and not solution.is_undecided(cell)
  } by {
    solution_settles(solution, cell)
  }

  prove every cell, backed in truth {
    if backed is some(next) {
      0 <= next < truth.size and size_of(truth, cell) < size_of(truth, next)
    }
  } by {
    if backed is some(next) { leader_has_more(truth, cell, next) }
  }

  prove every cell, backed in truth { allows(position, cell, backed) }
}

// In a solved court, nobody is in a circle or undecided.
pub proof fn solution_settles(solution: Position, cell: Int) {
  require is_solved(solution), solution.court.grid.has(cell)
  claim not supports(solution.backs(), cell, cell) and not solution.is_undecided(cell)

  first_step(solution.backs(), cell, cell)
  prove every rival: Rival {
    if supports(solution.backs(), cell, solution.court.throne(rival)) {
      not supports(solution.backs(), cell, cell) and not solution.is_undecided(cell)
    }
  } by {
    bearers_are_courtiers(solution, cell, rival)
  }
}

// If a blank court was solved without ruling out any answer, it has no other.
pub proof fn solved_courts_agree(blank: Position, found: Position) {
  require blank.is_blank(), blank.court.has_numbered_thrones(), keeps_answers(blank, found)
  claim if is_solved(found) { is_only_answer(found) }

  prove every other: Position {
    if is_solved(found) and other.court == found.court and is_solved(other) {
      every cell, mark in found.marks { other.marks[cell].arrow == mark.arrow }
    }
  } by {
    solution_finishes(other, blank)

    // The other answer was never ruled out, and no choice is left open.
    prove finishes(other.backs(), found)
    prove every cell, mark in found.marks { other.marks[cell].arrow == mark.arrow } by {
      solution_settles(found, cell)
    }
  }
}

pub spec fn is_ruled_out(position: Position, cell: Int, target: Int) -> Bool {
  every truth: List<Int?> {
    if finishes(truth, position) { 0 <= cell < truth.size and truth[cell] != some(target) }
  }
}

// The marks that have been added rule out no answer.
pub spec fn keeps_answers(before: Position, after: Position) -> Bool {
  after.court == before.court and every truth: List<Int?> {
    if finishes(truth, before) { finishes(truth, after) }
  }
}

pub spec fn is_part_of(drawn: [Int?], truth: [Int?]) -> Bool {
  drawn.size == truth.size
    and every cell, backed in drawn { backed is none or backed == truth[cell] }
}

pub proof fn support_lasts(drawn: [Int?], truth: [Int?], cell: Int, leader: Int) {
  require is_forest(truth), is_part_of(drawn, truth)
  decreases truth.size - size_of(truth, cell)
  claim if supports(drawn, cell, leader) {
    supports(truth, cell, leader) and size_of(truth, cell) < size_of(truth, leader)
  }

  first_step(drawn, cell, leader)
  if 0 <= cell < drawn.size and drawn[cell] is some(next) {
    support_lasts(drawn, truth, next, leader)
  }
}

pub proof fn part_is_forest(drawn: [Int?], truth: [Int?]) {
  require is_forest(truth), is_part_of(drawn, truth)
  claim is_forest(drawn)

  prove every cell, backed in drawn {
    if backed is some(next) { size_of(drawn, cell) < size_of(drawn, next) }
  } by {
    if backed is some(next) {
      support_lasts(drawn, truth, next, next)
      leader_has_more(drawn, cell, next)
    }
  }
}

// Nobody is assured of more followers than they end up with, and what any one backer has yet to add
// fits in the difference.
pub proof fn assured_followers_come(drawn: Tally, truth: [Int?], leader: Int) {
  require is_answer(truth, drawn.numbers), is_part_of(drawn.backs, truth)
  decreases size_of(truth, leader)
  claim 0 <= drawn.total(leader) <= size_of(truth, leader)
  claim every backer, backed in truth {
    if backed == some(leader) {
      1 + size_of(truth, backer) - drawn.added_by(backer, leader)
        <= size_of(truth, leader) - drawn.total(leader)
    }
  }

  whole = Tally { ..drawn, backs: truth }
  prove every backer in 0..truth.size {
    0 <= drawn.added_by(backer, leader) <= whole.added_by(backer, leader)
      and if truth[backer] == some(leader) {
        whole.added_by(backer, leader) == 1 + size_of(truth, backer)
      }
  } by {
    if truth[backer] == some(leader) {
      assured_followers_come(drawn, truth, backer)
      total_is_size(whole, backer)
    }
  }

  part_is_forest(drawn.backs, truth)

  // Both totals are sums over the leader's backers, so they can be compared term by term.
  parties_add_up(drawn, leader)
  parties_add_up(whole, leader)
  shortfalls_add_up(drawn, whole, leader, truth.size)
}

proof fn shortfalls_add_up(drawn: Tally, whole: Tally, leader: Int, end: Int) {
  require 0 <= end,
    every backer in 0..end {
      0 <= drawn.added_by(backer, leader) <= whole.added_by(backer, leader)
    }

  decreases end

  spec so_far = range_list(0, end).sum(backer => drawn.added_by(backer, leader))
  spec at_last = range_list(0, end).sum(backer => whole.added_by(backer, leader))
  claim 0 <= so_far <= at_last
  claim every backer in 0..end {
    whole.added_by(backer, leader) - drawn.added_by(backer, leader) <= at_last - so_far
  }

  if end > 0 { shortfalls_add_up(drawn, whole, leader, end - 1) }
}
