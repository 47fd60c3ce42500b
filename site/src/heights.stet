// How high the thrones stand, in the units of the hall's drawing.
import ./court { Court, Rival }
import ./position { Position }
import ./proofs/verdict_facts { support_is_bounded }
import ./verdict { support }

pub const bearer_height = 40
const least_step = 3
const greatest_step = bearer_height - 3
const highest_line = 175
const highest_rise = 215

pub fn claimed_by(court: Court, rival: Rival) -> Int {
  court.numbers[court.throne(rival)] else panic("a throne wears a number")
}

spec fn fits_the_hall(court: Court) -> Bool {
  every rival: Rival { court.numbers[court.throne(rival)] is some(2..=49) }
}

spec fn is_in_view(height: Int) -> Bool { 0 <= height < 216 }

pub fn throne_height(position: Position, rival: Rival) -> Int {
  rise(position.court, support(position, rival))
}

// However a court's marks change, each supporter raises a throne by enough to see, and one with
// the same support stands level. That goes for one throne before and after a move, and for two side
// by side.
pub proof fn heights_follow_support(before: Position, after: Position, one: Rival, other: Rival) {
  require before.court == after.court, fits_the_hall(after.court)

  spec gained = support(after, other) - support(before, one)
  claim if gained > 0 {
    throne_height(after, other) >= throne_height(before, one) + 3 * gained
  }

  claim if gained == 0 { throne_height(after, other) == throne_height(before, one) }
  claim is_in_view(throne_height(after, other))
  claim is_in_view(rise(after.court, claimed_by(after.court, other)))

  // The scale has a step for every courtier, and no throne has more support than that.
  support_is_bounded(before, one)
  support_is_bounded(after, other)
  (largest, courtiers) = (largest_number(after.court), after.court.courtier_count())
  more_is_higher(support(before, one), support(after, other), largest, courtiers)
}

// How high this many supporters lift any of the court's thrones.
pub fn rise(court: Court, supporters: Int) -> Int {
  rise_to_fit(supporters, largest_number(court), court.courtier_count())
}

fn largest_number(court: Court) -> Int {
  claim every rival: Rival { claimed_by(court, rival) <= result }
  claim if fits_the_hall(court) { 2 <= result <= 49 }

  max(claimed_by(court, :queen), max(claimed_by(court, :duke), claimed_by(court, :bishop)))
}

// Those who pass the largest number share the height that's left above its line.
fn rise_to_fit(supporters: Int, largest: Int, courtiers: Int) -> Int {
  if supporters == 0 { return 0 }
  step = step_to_fit(largest, courtiers)
  height = bearer_height + (min(supporters, largest) - 1) * step
  if supporters <= largest { return height }
  height + (supporters - largest) * ((highest_rise - height) / (courtiers - largest))
}

// What each supporter adds, from the second up to the largest number.
fn step_to_fit(largest: Int, courtiers: Int) -> Int {
  // The lines are no lower than they have to be, since a larger step would break a limit.
  spec higher_line = bearer_height + (largest - 1) * (result + 1)
  claim if 2 <= largest <= courtiers {
    result == greatest_step
      or higher_line > highest_line
      or higher_line + (courtiers - largest) * least_step > highest_rise
  }

  line = min(highest_line, highest_rise - (courtiers - largest) * least_step)
  ((line - bearer_height) / (largest - 1)).clamp(least_step, greatest_step)
}

proof fn more_is_higher(fewer: Int, more: Int, largest: Int, courtiers: Int) {
  require 2 <= largest <= 49, 0 <= fewer, more <= courtiers <= 46
  claim if fewer < more {
    gain = rise_to_fit(more, largest, courtiers) - rise_to_fit(fewer, largest, courtiers)
    gain >= 3 * (more - fewer)
  }
}
