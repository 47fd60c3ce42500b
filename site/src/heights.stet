// How high the thrones stand, in the units of the hall's drawing.
import ./court { Court, Rival }
import ./position { Position }
import ./verdict { support }

pub const bearer_height = 40.0
const highest_rise = 195.0

pub fn claimed_by(court: Court, rival: Rival) -> Int {
  court.numbers[court.throne(rival)] else panic("a throne wears a number")
}

pub fn rise(supporters: Int, step: F64) -> F64 {
  if supporters == 0 { 0.0 } else { bearer_height + F64(supporters - 1) * step }
}

pub fn throne_height(position: Position, rival: Rival) -> F64 {
  rise(support(position, rival), step_for(position))
}

// However a court's marks change, a throne with more support stands higher, and one with the same
// support stands level. That goes for one throne before and after a move, and for two side by side.
pub proof fn heights_follow_support(before: Position, after: Position, one: Rival, other: Rival) {
  require before.court == after.court
  require every rival: Rival {
    after.court.numbers[after.court.throne(rival)] is some(2..=49)
  }

  spec gained = support(after, other) - support(before, one)
  claim if gained > 0 { throne_height(after, other) > throne_height(before, one) }
  claim if gained == 0 { throne_height(after, other) == throne_height(before, one) }
}

// A throne with this many supporters is in the picture, and higher by enough to see than it would
// be with one fewer.
spec fn stands_well(supporters: Int, step: F64) -> Bool {
  0 <= supporters <= 49
    and 0.0 <= rise(supporters, step) < 196.0
    and if supporters > 0 { rise(supporters, step) >= rise(supporters - 1, step) + 3.0 }
}

// How much a throne rises for each supporter. It's the same for all three, and keeps them in view.
pub fn step_for(position: Position) -> F64 {
  spec court = position.court
  claim if every rival: Rival { court.numbers[court.throne(rival)] is some(2..=49) } {
    every rival: Rival {
      stands_well(support(position, rival), result)
        and stands_well(claimed_by(court, rival), result)
    }
  }

  counts = Rival.all.map(rival => max(support(position, rival), claimed_by(position.court, rival)))
  step_to_fit(counts.max() else panic("there are three rivals"))
}

fn step_to_fit(tallest: Int) -> F64 {
  claim if 2 <= tallest <= 49 {
    every supporters in 0..=tallest { stands_well(supporters, result) }
  }

  min((highest_rise - bearer_height) / F64(tallest - 1), bearer_height - 3.0)
}
