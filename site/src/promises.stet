// Two promises that compare several verdicts. Nothing here runs: it's proved for every position.
import ./chains { Steps, ahead, arrives, following, supports }
import ./position { Position }
import ./verdict {
  has_way_in, holds_up, is_solved, reaches_no_throne, standing, support, unsettled,
}

// Each courtier counts toward exactly one throne or is unsettled, so in a solved court the thrones'
// followings add up to the number of courtiers.
pub proof fn followings_add_up(position: Position) {
  spec settled = support(position, :queen) + support(position, :duke) + support(position, :bishop)
  claim settled + unsettled(position) == position.court.courtier_count()
  claim if is_solved(position) { settled == position.court.courtier_count() }

  first_cells_add_up(position, position.marks.size)
  if is_solved(position) {
    prove every cell in 0..position.marks.size { not reaches_no_throne(position, cell) }
    count_range(range_list(0, position.marks.size), cell => reaches_no_throne(position, cell))
  }
}

proof fn first_cells_add_up(position: Position, count: Int) {
  require 0 <= count <= position.marks.size
  decreases count

  spec cells = range_list(0, count)
  claim cells.count(cell => holds_up(position, cell, :queen))
      + cells.count(cell => holds_up(position, cell, :duke))
      + cells.count(cell => holds_up(position, cell, :bishop))
      + cells.count(cell => reaches_no_throne(position, cell))
      + Int(position.court.throne(:queen) < count)
      + Int(position.court.throne(:duke) < count)
      + Int(position.court.throne(:bishop) < count)
    == count

  if count > 0 {
    first_cells_add_up(position, count - 1)
    counted_once(position, count - 1)
  }
}

proof fn counted_once(position: Position, cell: Int) {
  require position.court.grid.has(cell)
  claim Int(holds_up(position, cell, :queen))
      + Int(holds_up(position, cell, :duke))
      + Int(holds_up(position, cell, :bishop))
      + Int(reaches_no_throne(position, cell))
    == Int(position.court.is_courtier(cell))

  backs = position.backs()
  thrones = position.court.thrones
  one_end(backs, cell, thrones[0], thrones[1])
  one_end(backs, cell, thrones[0], thrones[2])
  one_end(backs, cell, thrones[1], thrones[2])
  if thrones.has(cell) {
    prove every steps: Steps {
      if steps.count > 0 { ahead(backs, cell, steps.count) is none }
    } by {
      stops_at_end(backs, cell, cell, 0, steps.count)
    }
  }
}

// A chain can't reach two different people who back nobody.
proof fn one_end(backs: [Int?], from: Int, a: Int, b: Int) {
  require 0 <= a < backs.size, 0 <= b < backs.size, backs[a] is none, backs[b] is none, a != b
  claim not (supports(backs, from, a) and supports(backs, from, b))

  prove every to_a: Steps {
    every to_b: Steps {
      if to_a.count > 0 and to_b.count > 0 and ahead(backs, from, to_a.count) == some(a) {
        ahead(backs, from, to_b.count) != some(b)
      }
    }
  } by {
    stops_at_end(backs, from, a, to_a.count, to_b.count)
    stops_at_end(backs, from, b, to_b.count, to_a.count)
  }
}

proof fn stops_at_end(backs: [Int?], from: Int, end: Int, arrival: Int, steps: Int) {
  require 0 <= end < backs.size, backs[end] is none
  decreases steps
  claim if 0 <= arrival < steps and ahead(backs, from, arrival) == some(end) {
    ahead(backs, from, steps) is none
  }

  if steps > 0 { stops_at_end(backs, from, end, arrival, steps - 1) }
}

// Whether `later` keeps all the arrows of `now`, and has none that `now` crosses out.
spec fn goes_on_from(later: Position, now: Position) -> Bool {
  later.court == now.court and every cell, mark in now.marks {
    if mark.arrow is not none {
      later.marks[cell].arrow == mark.arrow
    } else if later.marks[cell].arrow is some(way) {
      not mark.crossed.has(way)
    } else {
      true
    }
  }
}

// Once a following is called too small, no way of drawing more arrows makes it any larger.
pub proof fn too_small_cannot_grow(now: Position, later: Position, leader: Int) {
  require now.court.grid.has(leader), goes_on_from(later, now)
  require standing(now, leader) == :too_small
  claim following(later.backs(), leader) <= following(now.backs(), leader)

  before = now.backs()
  after = later.backs()
  prove not has_way_in(now, leader)
  prove every cell in 0..before.size { gains_nothing_from(before, after, leader, cell) } by {
    no_new_arrow_in(now, later, leader, cell)
  }

  prove every cell in 0..before.size {
    every steps: Steps {
      if ahead(after, cell, steps.count) == some(leader) { is_with(before, cell, leader) }
    }
  } by {
    was_already_with(before, after, leader, cell, steps.count)
  }
}

spec fn is_with(backs: [Int?], cell: Int, leader: Int) -> Bool {
  cell == leader or supports(backs, cell, leader)
}

// The cell has no new arrow into the leader's old following.
spec fn gains_nothing_from(before: [Int?], after: [Int?], leader: Int, cell: Int) -> Bool {
  require 0 <= cell < before.size, before.size == after.size

  target = after[cell] else return true
  cell == leader or before[cell] == after[cell] or not is_with(before, target, leader)
}

proof fn no_new_arrow_in(now: Position, later: Position, leader: Int, cell: Int) {
  require now.court.grid.has(cell), goes_on_from(later, now), not has_way_in(now, leader)
  claim gains_nothing_from(now.backs(), later.backs(), leader, cell)

  if now.marks[cell].arrow is none and later.marks[cell].arrow is some(way) {
    prove now.choice(cell, way) == later.backed_by(cell)
  }
}

// Walking back from the old following along the new arrows never leaves it.
proof fn was_already_with(before: [Int?], after: [Int?], leader: Int, from: Int, steps: Int) {
  require before.size == after.size
  require every cell in 0..before.size { gains_nothing_from(before, after, leader, cell) }
  decreases steps
  claim if ahead(after, from, steps) is some(end) and is_with(before, end, leader) {
    is_with(before, from, leader)
  }

  if steps > 0 and ahead(after, from, steps - 1) is some(cell) {
    was_already_with(before, after, leader, from, steps - 1)
    joins_by_backing(before, cell, leader)
  }
}

proof fn joins_by_backing(backs: [Int?], cell: Int, leader: Int) {
  claim if 0 <= cell < backs.size and backs[cell] is some(next) and is_with(backs, next, leader) {
    supports(backs, cell, leader)
  }

  if 0 <= cell < backs.size and backs[cell] is some(next) {
    arrives(backs, cell, next, Steps { count: 1 })
    prove every steps: Steps {
      if steps.count > 0 and ahead(backs, next, steps.count) == some(leader) {
        supports(backs, cell, leader)
      }
    } by {
      one_step_behind(backs, cell, next, steps.count)
      arrives(backs, cell, leader, Steps { count: steps.count + 1 })
    }
  }
}

proof fn one_step_behind(backs: [Int?], cell: Int, next: Int, steps: Int) {
  require 0 <= cell < backs.size, backs[cell] == some(next), steps >= 0
  decreases steps
  claim ahead(backs, cell, steps + 1) == ahead(backs, next, steps)

  if steps > 0 { one_step_behind(backs, cell, next, steps - 1) }
}
