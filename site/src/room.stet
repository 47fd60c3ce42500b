// How far a numbered person's following could still spread.
import ./proofs/rooms {
  adds_up, goes_past, has_admitted, has_backers, has_suitors, is_complete, is_done_except, one_more,
  only_admits,
}
import ./survey { Survey }

// There are two ways to put a ceiling on a following, and either may give the lower one.
// `heads` counts everyone who could get in. `numbers` stops at each numbered courtier, and counts
// their number in place of the people behind them.
pub type Measure = heads | numbers

pub data Room {
  leader: Int,
  measure: Measure,
  // Everyone who is or could be in the following.
  members: List<Int> = [],
  // The largest party that could join by backing each cell.
  space: List<Int>,
  // The following can't end up larger than this.
  most: Int = 0,
}

// The room that a leader would have if the courtier `absent` didn't join.
pub fn Room.new(survey: Survey, leader: Int, measure: Measure, absent: Int? = none) -> Room {
  claim result.leader == leader
    and result.measure == measure
    and is_complete(result, survey, absent)

  var room = Room { leader, measure, space: List.filled(survey.numbers.size, 0) }
  room.space[leader] = survey.space(leader) else panic("only a number has room")

  var waiting: List<Int> = [leader]
  while waiting.pop() is some(cell) {
    invariant is_done_except(room, survey, absent, waiting, none)

    for index, backer in survey.backers[cell] {
      invariant is_done_except(room, survey, absent, waiting, cell)
      invariant waiting.has(cell)
        or has_backers(room, survey, survey.backers[cell][..index], room.space[cell])

      if backer != leader and room.admit(survey, backer, room.space[cell]) { waiting.push(backer) }
    }

    for index, suitor in survey.suitors[cell] {
      invariant is_done_except(room, survey, absent, waiting, cell)
      invariant waiting.has(cell)
        or has_backers(room, survey, survey.backers[cell], room.space[cell])
      invariant waiting.has(cell)
        or has_suitors(room, survey, survey.suitors[cell][..index], room.space[cell], absent)

      if suitor == absent or suitor == leader or survey.closes_circle(suitor, leader) { continue }
      left = room.space[cell] - survey.party(suitor)
      if left >= 0 and room.admit(survey, suitor, left) { waiting.push(suitor) }
    }
  }

  room
}

// Returns true if those who could back this cell have to be looked at, or looked at again.
fn Room.admit(edit self, survey: Survey, cell: Int, space_left: Int) -> Bool {
  proved require cell != @leader, adds_up(self, survey)
  claim only_admits(old self, self, cell) and adds_up(self, survey)
  claim has_admitted(self, survey, cell, space_left)
  claim result
    or (@space == old @space and goes_past(self, survey, cell) == goes_past(old self, survey, cell))

  is_new = not @members.has(cell)
  stops_at = if @measure == :numbers { survey.numbers[cell] } else { none }
  if is_new {
    @members.push(cell)
    @most += 1 + (stops_at else 0)
  }

  space = survey.space(cell) else space_left
  proof one_more(old self, self, survey, cell)
  if stops_at is not none or not (is_new or space > @space[cell]) { return false }
  @space[cell] = space
  true
}
