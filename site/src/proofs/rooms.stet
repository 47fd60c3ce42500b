// A room has space for everyone who is truly in the following.
import ../chains { size_of }
import ../room { Room }
import ../survey { Survey }
import ./surveys { foresees, gain }
import ./tallies { Tally, total_is_size }

// The number that stands for everyone behind this cell, if the room looks no further.
pub spec fn stops_at(room: Room, survey: Survey, cell: Int) -> Int? {
  if room.measure == :numbers and 0 <= cell < survey.numbers.size {
    survey.numbers[cell]
  } else {
    none
  }
}

// What this cell adds to the room's ceiling.
pub spec fn worth(room: Room, survey: Survey, cell: Int) -> Int {
  if room.members.has(cell) { 1 + (stops_at(room, survey, cell) else 0) } else { 0 }
}

// The space at a cell, if `left` is what remains further up the chain.
pub spec fn space_at(survey: Survey, cell: Int, left: Int) -> Int {
  if survey.numbers.get(cell) is some(some(number)) and survey.assured.get(cell) is some(assured) {
    number - assured
  } else {
    left
  }
}

pub spec fn party_of(survey: Survey, cell: Int) -> Int {
  if survey.numbers.get(cell) is some(some(number)) {
    1 + number
  } else {
    1 + (survey.assured.get(cell) else 0)
  }
}

// The room's figures are in order, however far the search has got.
pub spec fn adds_up(room: Room, survey: Survey) -> Bool {
  room.space.size == survey.numbers.size
    and 0 <= room.leader < room.space.size
    and survey.numbers[room.leader] is not none
    and room.space[room.leader] == space_at(survey, room.leader, 0)
    and room.most == range_list(0, survey.numbers.size).sum(cell => worth(room, survey, cell))
}

pub spec fn has_admitted(room: Room, survey: Survey, cell: Int, left: Int) -> Bool {
  0 <= cell < room.space.size
    and room.members.has(cell)
    and (stops_at(room, survey, cell) is not none
      or room.space[cell] >= space_at(survey, cell, left))
}

// Whether the room goes on to those who could back this cell.
pub spec fn goes_past(room: Room, survey: Survey, cell: Int) -> Bool {
  cell == room.leader or (room.members.has(cell) and stops_at(room, survey, cell) is none)
}

pub spec fn has_backers(room: Room, survey: Survey, backers: [Int], space: Int) -> Bool {
  every backer in backers {
    backer == room.leader or has_admitted(room, survey, backer, space)
  }
}

pub spec fn has_suitors(
  room: Room,
  survey: Survey,
  suitors: [Int],
  space: Int,
  absent: Int?,
) -> Bool {
  every suitor in suitors {
    suitor == absent
      or suitor == room.leader
      or (survey.chains.get(room.leader) is some(chain) and chain.has(suitor))
      or party_of(survey, suitor) > space
      or has_admitted(room, survey, suitor, space - party_of(survey, suitor))
  }
}

// Everyone who could back this cell has been let in.
pub spec fn is_done(room: Room, survey: Survey, cell: Int, absent: Int?) -> Bool {
  0 <= cell < room.space.size
    and cell < survey.backers.size
    and cell < survey.suitors.size
    and has_backers(room, survey, survey.backers[cell], room.space[cell])
    and has_suitors(room, survey, survey.suitors[cell], room.space[cell], absent)
}

// The search is over, apart from the cells that are waiting and the one that's in hand.
pub spec fn is_done_except(
  room: Room,
  survey: Survey,
  absent: Int?,
  waiting: [Int],
  in_hand: Int?,
) -> Bool {
  adds_up(room, survey)
    and (every cell in waiting { 0 <= cell < room.space.size })
    and every cell in 0..room.space.size {
      not goes_past(room, survey, cell)
        or cell == in_hand
        or waiting.has(cell)
        or is_done(room, survey, cell, absent)
    }
}

pub spec fn is_complete(room: Room, survey: Survey, absent: Int?) -> Bool {
  adds_up(room, survey) and every cell in 0..room.space.size {
    if goes_past(room, survey, cell) { is_done(room, survey, cell, absent) }
  }
}

// Nothing has changed, except that this cell may have joined or gained space.
pub spec fn only_admits(before: Room, after: Room, cell: Int) -> Bool {
  after.leader == before.leader
    and after.measure == before.measure
    and after.space.size == before.space.size
    and (every it: Int {
      after.members.has(it) == (it == cell or before.members.has(it))
    })
    and every it, space in before.space {
      if it != cell {
        after.space[it] == space
      } else {
        not before.members.has(it) or after.space[it] >= space
      }
    }
}

pub proof fn one_more(before: Room, after: Room, survey: Survey, cell: Int) {
  require 0 <= cell < survey.numbers.size, after.measure == before.measure
  require every it: Int {
    it == cell or after.members.has(it) == before.members.has(it)
  }

  spec cells = range_list(0, survey.numbers.size)
  claim cells.sum(it => worth(after, survey, it)) - worth(after, survey, cell)
    == cells.sum(it => worth(before, survey, it)) - worth(before, survey, cell)

  sum_differs_at(cells, cell, it => worth(after, survey, it), it => worth(before, survey, it))
}

pub spec fn tally_of(room: Room, survey: Survey, truth: [Int?]) -> Tally {
  Tally { backs: truth, numbers: survey.numbers, measure: room.measure }
}

// A true follower is in the room, with space for all that they'll gain, unless their support goes
// through the courtier who is absent.
pub proof fn followers_get_in(room: Room, survey: Survey, truth: [Int?], absent: Int?, cell: Int) {
  require foresees(survey, truth), is_complete(room, survey, absent), 0 <= cell < truth.size
  require tally_of(room, survey, truth).counts(cell, room.leader)
  require if absent is some(it) {
    not tally_of(room, survey, truth).counts(it, room.leader)
      or size_of(truth, it) < size_of(truth, cell)
  }

  decreases truth.size - size_of(truth, cell)
  claim room.members.has(cell)
  claim stops_at(room, survey, cell) is not none or room.space[cell] >= gain(survey, truth, cell)

  if truth[cell] is some(next) {
    if next != room.leader { followers_get_in(room, survey, truth, absent, next) }
    prove is_done(room, survey, next, absent) and room.space[next] >= gain(survey, truth, next)
  }
}

// Take a courtier out of a room. If they truly belong, there's space for them where they truly go.
// If they don't, the room is still large enough for its leader's number.
pub proof fn room_without(room: Room, survey: Survey, truth: [Int?], cell: Int, target: Int) {
  require foresees(survey, truth), is_complete(room, survey, cell), 0 <= cell < truth.size
  require truth[cell] == some(target),
    0 <= target < truth.size,
    not survey.backers[target].has(cell)

  spec tally = tally_of(room, survey, truth)
  claim if tally.counts(cell, room.leader) {
    room.space[target] >= party_of(survey, cell)
  } else {
    room.most >= size_of(truth, room.leader)
  }

  if tally.counts(cell, room.leader) {
    if target != room.leader { followers_get_in(room, survey, truth, cell, target) }
  } else {
    prove every it in 0..truth.size { tally.part(it, room.leader) <= worth(room, survey, it) } by {
      if tally.counts(it, room.leader) { followers_get_in(room, survey, truth, cell, it) }
    }

    total_is_size(tally, room.leader)
  }
}
