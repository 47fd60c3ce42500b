// What's true of any chains of arrows, on any floor. Nothing here runs.
import ../chains { Steps, ahead, arrives, supports }

pub spec fn is_with(backs: [Int?], cell: Int, leader: Int) -> Bool {
  cell == leader or supports(backs, cell, leader)
}

// A chain can't reach two different people who back nobody.
pub proof fn one_end(backs: [Int?], from: Int, a: Int, b: Int) {
  require 0 <= a < backs.size, 0 <= b < backs.size, backs[a] is none, backs[b] is none, a != b
  claim not (supports(backs, from, a) and supports(backs, from, b))

  prove every to_a: Steps {
    every to_b: Steps {
      if to_a.count > 0 and to_b.count > 0 and ahead(backs, from, to_a.count) == some(a) {
        ahead(backs, from, to_b.count) != some(b)
      }
    }
  } by {
    stops_at_end(backs, from, a, to_a.count, to_b.count)
    stops_at_end(backs, from, b, to_b.count, to_a.count)
  }
}

proof fn stops_at_end(backs: [Int?], from: Int, end: Int, arrival: Int, steps: Int) {
  require 0 <= end < backs.size, backs[end] is none
  decreases steps
  claim if 0 <= arrival < steps and ahead(backs, from, arrival) == some(end) {
    ahead(backs, from, steps) is none
  }

  if steps > 0 { stops_at_end(backs, from, end, arrival, steps - 1) }
}

pub proof fn joins_by_backing(backs: [Int?], cell: Int, leader: Int) {
  claim if 0 <= cell < backs.size and backs[cell] is some(next) and is_with(backs, next, leader) {
    supports(backs, cell, leader)
  }

  if 0 <= cell < backs.size and backs[cell] is some(next) {
    arrives(backs, cell, next, Steps { count: 1 })
    prove every steps: Steps {
      if steps.count > 0 and ahead(backs, next, steps.count) == some(leader) {
        supports(backs, cell, leader)
      }
    } by {
      one_step_behind(backs, cell, next, steps.count)
      arrives(backs, cell, leader, Steps { count: steps.count + 1 })
    }
  }
}

proof fn one_step_behind(backs: [Int?], cell: Int, next: Int, steps: Int) {
  require 0 <= cell < backs.size, backs[cell] == some(next), steps >= 0
  decreases steps
  claim ahead(backs, cell, steps + 1) == ahead(backs, next, steps)

  if steps > 0 { one_step_behind(backs, cell, next, steps - 1) }
}

pub proof fn first_step(backs: [Int?], cell: Int, leader: Int) {
  claim supports(backs, cell, leader)
    == (0 <= cell < backs.size and backs[cell] is some(next) and is_with(backs, next, leader))

  joins_by_backing(backs, cell, leader)
  prove every steps: Steps {
    if steps.count > 0 and ahead(backs, cell, steps.count) == some(leader) {
      0 <= cell < backs.size and backs[cell] is some(next) and is_with(backs, next, leader)
    }
  } by {
    if 0 <= cell < backs.size and backs[cell] is some(next) {
      one_step_behind(backs, cell, next, steps.count - 1)
    } else {
      goes_nowhere(backs, cell, steps.count)
    }
  }
}

proof fn goes_nowhere(backs: [Int?], cell: Int, steps: Int) {
  require not (0 <= cell < backs.size and backs[cell] is not none), steps > 0
  decreases steps
  claim ahead(backs, cell, steps) is none

  if steps > 1 { goes_nowhere(backs, cell, steps - 1) }
}

// Whoever gets support from a circle is part of it.
pub proof fn stays_in_circle(backs: [Int?], cell: Int, leader: Int) {
  claim if supports(backs, cell, cell) and supports(backs, cell, leader) {
    supports(backs, leader, cell)
  }

  prove every steps: Steps {
    if supports(backs, cell, cell) and ahead(backs, cell, steps.count) == some(leader) {
      supports(backs, leader, cell)
    }
  } by {
    comes_round(backs, cell, steps.count)
  }
}

proof fn comes_round(backs: [Int?], cell: Int, steps: Int) {
  require supports(backs, cell, cell)
  decreases steps
  claim if ahead(backs, cell, steps) is some(at) { supports(backs, at, cell) }

  if steps > 0 and ahead(backs, cell, steps - 1) is some(before) {
    comes_round(backs, cell, steps - 1)
    first_step(backs, before, cell)
  }
}

pub proof fn passes_on(backs: [Int?], cell: Int, middle: Int, leader: Int) {
  require 0 <= middle < backs.size, backs[middle] == some(leader)
  claim if is_with(backs, cell, middle) { supports(backs, cell, leader) }

  arrives(backs, middle, leader, Steps { count: 1 })
  prove every steps: Steps {
    if steps.count > 0 and ahead(backs, cell, steps.count) == some(middle) {
      supports(backs, cell, leader)
    }
  } by {
    arrives(backs, cell, leader, Steps { count: steps.count + 1 })
  }
}
