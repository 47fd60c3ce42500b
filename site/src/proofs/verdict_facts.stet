// What's true of the verdicts when several are compared, on any position. Nothing here runs.
import ../chains { Steps, ahead, following, supports }
import ../court { Rival }
import ../position { Position }
import ../verdict {
  has_way_in, holds_up, is_solved, reaches_no_throne, standing, support, unsettled,
}
import ./chain_facts { first_step, is_with, joins_by_backing, one_end, stays_in_circle }

// The other claims share these helpers with the code, and would stay true if one of them were
// wrong.
pub proof fn marks_mean_what_they_show(position: Position, cell: Int) {
  require 0 <= cell < position.marks.size

  spec court = position.court
  spec arrow = position.marks[cell].arrow
  claim court.is_courtier(cell) == every rival: Rival { court.throne(rival) != cell }
  claim position.is_undecided(cell) == (court.is_courtier(cell) and arrow is none)
  claim match arrow {
    some(way) => position.backed_by(cell) is some(next)
      and next - cell == way.rows * court.grid.side + way.columns
    none => position.backed_by(cell) is none
  }
}

// Each courtier counts toward exactly one throne or is unsettled, so in a solved court the thrones'
// followings add up to the number of courtiers.
pub proof fn followings_add_up(position: Position) {
  spec settled = support(position, :queen) + support(position, :duke) + support(position, :bishop)
  claim settled + unsettled(position) == position.court.courtier_count()
  claim if is_solved(position) { settled == position.court.courtier_count() }

  first_cells_add_up(position, position.marks.size)
  if is_solved(position) {
    prove every cell in 0..position.marks.size { not reaches_no_throne(position, cell) }
    count_range(range_list(0, position.marks.size), cell => reaches_no_throne(position, cell))
  }
}

pub proof fn support_is_bounded(position: Position, rival: Rival) {
  claim 0 <= support(position, rival) <= position.court.courtier_count()

  first_cells_add_up(position, position.marks.size)
  prove support(position, :queen) <= position.court.courtier_count()
  prove support(position, :duke) <= position.court.courtier_count()
  prove support(position, :bishop) <= position.court.courtier_count()
}

proof fn first_cells_add_up(position: Position, count: Int) {
  require 0 <= count <= position.marks.size
  decreases count

  spec cells = range_list(0, count)
  claim cells.count(cell => holds_up(position, cell, :queen))
      + cells.count(cell => holds_up(position, cell, :duke))
      + cells.count(cell => holds_up(position, cell, :bishop))
      + cells.count(cell => reaches_no_throne(position, cell))
      + Int(position.court.throne(:queen) < count)
      + Int(position.court.throne(:duke) < count)
      + Int(position.court.throne(:bishop) < count)
    == count

  if count > 0 {
    first_cells_add_up(position, count - 1)
    counted_once(position, count - 1)
  }
}

proof fn counted_once(position: Position, cell: Int) {
  require position.court.grid.has(cell)
  claim Int(holds_up(position, cell, :queen))
      + Int(holds_up(position, cell, :duke))
      + Int(holds_up(position, cell, :bishop))
      + Int(reaches_no_throne(position, cell))
    == Int(position.court.is_courtier(cell))

  holds_up_one_throne(position, cell)

  // A rival counts toward no throne.
  prove every rival: Rival {
    if holds_up(position, cell, rival) { position.court.is_courtier(cell) }
  } by {
    bearers_are_courtiers(position, cell, rival)
  }
}

// No throne is held up by a rival, or by anyone in a circle.
pub proof fn bearers_are_courtiers(position: Position, cell: Int, rival: Rival) {
  claim if holds_up(position, cell, rival) {
    position.court.is_courtier(cell) and not supports(position.backs(), cell, cell)
  }

  throne = position.court.throne(rival)
  stays_in_circle(position.backs(), cell, throne)
  first_step(position.backs(), throne, cell)
}

pub proof fn holds_up_one_throne(position: Position, cell: Int) {
  claim Int(holds_up(position, cell, :queen))
      + Int(holds_up(position, cell, :duke))
      + Int(holds_up(position, cell, :bishop))
    <= 1

  backs = position.backs()
  thrones = position.court.thrones
  one_end(backs, cell, thrones[0], thrones[1])
  one_end(backs, cell, thrones[0], thrones[2])
  one_end(backs, cell, thrones[1], thrones[2])
}

// Whether `later` keeps all the arrows of `now`, and has none that `now` crosses out.
pub spec fn goes_on_from(later: Position, now: Position) -> Bool {
  later.court == now.court and every cell, mark in now.marks {
    if mark.arrow is not none {
      later.marks[cell].arrow == mark.arrow
    } else if later.marks[cell].arrow is some(way) {
      not mark.crossed.has(way)
    } else {
      true
    }
  }
}

// Once a following is called too small, no way of drawing more arrows makes it any larger.
pub proof fn too_small_cannot_grow(now: Position, later: Position, leader: Int) {
  require now.court.grid.has(leader), goes_on_from(later, now)
  require standing(now, leader) == :too_small
  claim following(later.backs(), leader) <= following(now.backs(), leader)

  before = now.backs()
  after = later.backs()
  prove not has_way_in(now, leader)
  prove every cell in 0..before.size { gains_nothing_from(before, after, leader, cell) } by {
    no_new_arrow_in(now, later, leader, cell)
  }

  prove every cell in 0..before.size {
    every steps: Steps {
      if ahead(after, cell, steps.count) == some(leader) { is_with(before, cell, leader) }
    }
  } by {
    was_already_with(before, after, leader, cell, steps.count)
  }
}

// The cell has no new arrow into the leader's old following.
spec fn gains_nothing_from(before: [Int?], after: [Int?], leader: Int, cell: Int) -> Bool {
  require 0 <= cell < before.size, before.size == after.size

  target = after[cell] else return true
  cell == leader or before[cell] == after[cell] or not is_with(before, target, leader)
}

proof fn no_new_arrow_in(now: Position, later: Position, leader: Int, cell: Int) {
  require now.court.grid.has(cell), goes_on_from(later, now), not has_way_in(now, leader)
  claim gains_nothing_from(now.backs(), later.backs(), leader, cell)
}

// Walking back from the old following along the new arrows never leaves it.
proof fn was_already_with(before: [Int?], after: [Int?], leader: Int, from: Int, steps: Int) {
  require before.size == after.size
  require every cell in 0..before.size { gains_nothing_from(before, after, leader, cell) }
  decreases steps
  claim if ahead(after, from, steps) is some(end) and is_with(before, end, leader) {
    is_with(before, from, leader)
  }

  if steps > 0 and ahead(after, from, steps - 1) is some(cell) {
    was_already_with(before, after, leader, from, steps - 1)
    joins_by_backing(before, cell, leader)
  }
}
