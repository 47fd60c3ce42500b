// The reasons why a courtier can't back a neighbor. Hints give these reasons, and a court is only
// set if they're enough to solve it.
import ./grid { Direction }
import ./position { Position }
import ./proofs/answers { finishes, is_ruled_out, keeps_answers }
import ./proofs/inquiries { everyone_is_housed, houses_everyone, let_through, truth_is_let_through }
import ./proofs/rooms { is_complete }
import ./proofs/surveys { is_plausible, is_sound }
import ./room { Measure, Room }
import ./survey { Survey }

pub type Reason =
  // The neighbor's support comes back to the courtier through these people.
  | circle(members: List<Int>)
  // The leader would have at least `total` followers, which is more than their number.
  | too_many(leader: Int, total: Int)
  // Whichever way the support went on through `passage`, no number would have space for it.
  | dead_end(party: Int, passage: List<Int>)
  // A following needs this courtier, and has no room to grow elsewhere.
  | no_room(room: Room)

pub data Objection { way: Direction, target: Int, reason: Reason }

// A position, with what's needed to find its objections quickly. Its thrones must wear numbers.
pub type Inquiry { position: Position, survey: Survey, rooms: List<Room> }
  claim every truth: List<Int?> {
    if finishes(truth, @position) {
      is_sound(@survey, @position, truth) and houses_everyone(@rooms, @survey, @position, truth)
    }
  }

pub fn Inquiry.new(position: Position) -> Inquiry {
  claim identical(result.position, position)

  survey = Survey(position)
  var rooms = List<Room>()
  for leader, number in survey.numbers {
    is_unfinished = number is some(it) and it > survey.chains.count(chain => chain.has(leader))
    if not is_unfinished { continue }
    for measure in Measure.all { rooms.push(Room(survey, leader, measure)) }
  }

  proof everyone_is_housed(rooms, survey, position)
  Inquiry { position, survey, rooms }
}

// The plainest objection to each of the courtier's open choices that has one.
pub fn Inquiry.objections(self, cell: Int) -> List<Objection> {
  // No answer that keeps the position's marks has a loyalty that's objected to.
  claim every objection in result {
    @position.choice(cell, objection.way) == objection.target
      and is_ruled_out(@position, cell, objection.target)
  }

  if not @position.is_undecided(cell) { return [] }
  rooms = @rooms_without(cell)
  prove every truth: List<Int?> {
    if finishes(truth, @position) and truth[cell] is some(target) {
      is_plausible(@survey, cell, target) and let_through(rooms, @survey, cell, target)
    }
  } by {
    if truth[cell] is some(target) { truth_is_let_through(rooms, @survey, truth, cell, target) }
  }

  Direction.all.filter_map(way => {
    target = try @position.choice(cell, way)
    Objection { way, target, reason: try @reason_against(cell, target, rooms) }
  })
}

// The followings that this courtier could join, as they'd be without them.
fn Inquiry.rooms_without(self, cell: Int) -> List<Room> {
  claim every room in result { is_complete(room, @survey, cell) }
  claim every room in @rooms {
    if room.members.has(cell) {
      any it in result { it.leader == room.leader and it.measure == room.measure }
    }
  }

  @rooms.filter_map(room => {
    if not room.members.has(cell) { return none }
    Room(@survey, room.leader, room.measure, absent: cell)
  })
}

fn Inquiry.reason_against(self, cell: Int, target: Int, rooms: [Room]) -> Reason? {
  claim if 0 <= cell < @survey.numbers.size
      and 0 <= target < @survey.numbers.size
      and is_plausible(@survey, cell, target)
      and let_through(rooms, @survey, cell, target) {
    result is none
  }

  party = @survey.party(cell)
  if @survey.closes_circle(cell, target) { return :circle([target] + @survey.chains[target]) }
  if @survey.overfills(cell, target) is some(leader) {
    return :too_many(leader, @survey.assured[leader] + party)
  }

  // A room with too little space at the target is one that this choice would stay out of.
  starved = rooms.filter(room => room.space[target] < party and @is_cramped(room))
  if starved.min_by(room => room.members.size) is some(room) { return :no_room(room) }
  if rooms.any(room => room.measure == :numbers and room.space[target] >= party) { return none }
  :dead_end(party, @passage(cell, target))
}

fn Inquiry.is_cramped(self, room: Room) -> Bool {
  @survey.numbers[room.leader] is some(number) and room.most < number
}

// Everyone that the courtier's support could get to from the target, up to the first numbers.
fn Inquiry.passage(self, cell: Int, target: Int) -> List<Int> {
  var found: List<Int> = [target], visited = 0
  while visited < found.size {
    from = found[visited]
    visited += 1
    if @survey.numbers[from] is not none { continue }
    onward: List<Int> = if @position.backed_by(from) is some(next) {
      [next]
    } else {
      @position.choices(from)
    }

    found.append(onward.filter(next => next != cell and not found.has(next)))
  }

  found
}

// Crosses out all that can be objected to, and draws each arrow that's left alone, until it's
// stuck.
pub fn deduce(edit position: Position) {
  claim keeps_answers(old position, position)

  loop {
    invariant keeps_answers(old position, position)

    while draw_plain_arrows(edit position) {
      invariant keeps_answers(old position, position)
    }

    inquiry = Inquiry(position)
    for cell in position.court.courtiers() {
      invariant keeps_answers(inquiry.position, position)

      for objection in inquiry.objections(cell) {
        invariant keeps_answers(inquiry.position, position)

        position.apply(cell, :cross(objection.way))
      }

      if position.open_ways(cell) is [way] { position.apply(cell, :back(way)) }
    }

    if position.marks == inquiry.position.marks { return }
  }
}

// Circles and full numbers settle most arrows, and are far quicker to find than rooms.
fn draw_plain_arrows(edit position: Position) -> Bool {
  claim keeps_answers(old position, position)

  survey = Survey(position)
  var has_drawn = false
  for cell in 0..position.marks.size {
    if not position.is_undecided(cell) { continue }
    ways = Direction.all.filter(
      way => position.choice(cell, way) is some(target) and survey.suitors[target].has(cell)
    )
    [way] = ways else continue

    // Every answer's arrow is among the ways, so it's this one.
    prove every truth: List<Int?> {
      if finishes(truth, old position) { truth[cell] == position.choice(cell, way) }
    }

    position.apply(cell, :back(way))
    has_drawn = true
  }

  has_drawn
}
