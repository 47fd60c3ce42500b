// Every undecided courtier is in the room of the first number that their support truly gets to.
import ../chains { size_of, supports }
import ../position { Position }
import ../room { Room }
import ../survey { Survey }
import ./answers { finishes, is_answer }
import ./chain_facts { first_step }
import ./rooms { followers_get_in, is_complete, party_of, room_without, tally_of }
import ./surveys { by_numbers, foresees, is_sound }

// Each unfinished number before `end` has a room.
pub spec fn has_rooms(survey: Survey, rooms: [Room], end: Int) -> Bool {
  every leader in 0..end {
    if survey.numbers.get(leader) is some(some(number))
        and number > survey.chains.count(chain => chain.has(leader)) {
      any room in rooms {
        room.leader == leader and room.measure == :numbers and is_complete(room, survey, none)
      }
    }
  }
}

// Whether this is the room of the first number that the courtier's support gets to.
pub spec fn is_home(room: Room, survey: Survey, truth: [Int?], cell: Int) -> Bool {
  room.measure == :numbers and by_numbers(truth, survey.numbers).counts(cell, room.leader)
}

pub spec fn houses_everyone(
  rooms: [Room],
  survey: Survey,
  position: Position,
  truth: [Int?],
) -> Bool {
  every cell in 0..truth.size {
    if position.is_undecided(cell) {
      any room in rooms {
        is_home(room, survey, truth, cell) and room.members.has(cell)
      }
    }
  }
}

pub proof fn everyone_is_housed(rooms: [Room], survey: Survey, position: Position) {
  require has_rooms(survey, rooms, survey.numbers.size)
  claim every truth: List<Int?> {
    if finishes(truth, position) and is_sound(survey, position, truth) {
      houses_everyone(rooms, survey, position, truth)
    }
  } by {
    prove every cell in 0..truth.size {
      if position.is_undecided(cell) {
        any room in rooms {
          is_home(room, survey, truth, cell) and room.members.has(cell)
        }
      }
    } by {
      is_housed(rooms, survey, truth, cell)
    }
  }
}

proof fn is_housed(rooms: [Room], survey: Survey, truth: [Int?], cell: Int) {
  require has_rooms(survey, rooms, survey.numbers.size), foresees(survey, truth)
  require 0 <= cell < truth.size, truth[cell] is not none, survey.chains[cell].is_empty()
  claim any room in rooms {
    is_home(room, survey, truth, cell) and room.members.has(cell)
  }

  leader = first_number(truth, survey.numbers, cell)
  meets_a_number(truth, survey.numbers, cell)
  is_still_missed(survey, truth, cell, leader, truth.size)
  prove every room in rooms {
    if room.leader == leader and room.measure == :numbers and is_complete(room, survey, none) {
      room.members.has(cell)
    }
  } by {
    followers_get_in(room, survey, truth, none, cell)
  }
}

spec fn first_number(truth: [Int?], numbers: [Int?], cell: Int) -> Int {
  require is_answer(truth, numbers), 0 <= cell < truth.size
  decreases truth.size - size_of(truth, cell)
  claim 0 <= result < truth.size and numbers[result] is not none

  next = truth[cell] else return cell
  if numbers[next] is none { first_number(truth, numbers, next) } else { next }
}

proof fn meets_a_number(truth: [Int?], numbers: [Int?], cell: Int) {
  require is_answer(truth, numbers), 0 <= cell < truth.size, truth[cell] is not none
  decreases truth.size - size_of(truth, cell)

  spec leader = first_number(truth, numbers, cell)
  claim by_numbers(truth, numbers).counts(cell, leader) and supports(truth, cell, leader)

  first_step(truth, cell, leader)
  if truth[cell] is some(next) and numbers[next] is none { meets_a_number(truth, numbers, next) }
}

// A number is unfinished while one of its true followers has no arrow.
proof fn is_still_missed(survey: Survey, truth: [Int?], cell: Int, leader: Int, end: Int) {
  require foresees(survey, truth), 0 <= cell < truth.size, 0 <= end <= truth.size
  require survey.chains[cell].is_empty(), cell != leader, supports(truth, cell, leader)
  decreases end
  claim survey.chains[..end].count(chain => chain.has(leader)) + Int(cell < end)
    <= range_list(0, end).count(it => it != leader and supports(truth, it, leader))

  if end > 0 { is_still_missed(survey, truth, cell, leader, end - 1) }
}

// These rooms, which leave the courtier out, give no reason against the person whom they truly
// back.
pub spec fn let_through(rooms: [Room], survey: Survey, cell: Int, target: Int) -> Bool {
  (any room in rooms {
    room.measure == :numbers and takes(room, survey, cell, target)
  })
    and every room in rooms {
      takes(room, survey, cell, target)
        or (survey.numbers.get(room.leader) is some(some(number)) and room.most >= number)
    }
}

spec fn takes(room: Room, survey: Survey, cell: Int, target: Int) -> Bool {
  0 <= target < room.space.size and room.space[target] >= party_of(survey, cell)
}

pub proof fn truth_is_let_through(
  rooms: [Room],
  survey: Survey,
  truth: [Int?],
  cell: Int,
  target: Int,
) {
  require foresees(survey, truth), 0 <= cell < truth.size, 0 <= target < truth.size
  require truth[cell] == some(target), not survey.backers[target].has(cell)
  require every room in rooms { is_complete(room, survey, cell) }
  require any room in rooms { is_home(room, survey, truth, cell) }
  claim let_through(rooms, survey, cell, target)

  prove every room in rooms {
    if tally_of(room, survey, truth).counts(cell, room.leader) {
      takes(room, survey, cell, target)
    } else {
      survey.numbers.get(room.leader) is some(some(number)) and room.most >= number
    }
  } by {
    room_without(room, survey, truth, cell, target)
  }
}
