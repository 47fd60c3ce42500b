// All that the page shows about each person on the floor.
import ./attempt { Attempt, Footing }
import ./chains { following, size_of, supports }
import ./court { Rival }
import ./grid { Direction }
import ./names { capitalized, name, role }
import ./position { Mark, Position }
import ./proofs/chain_facts { first_step }
import ./proofs/verdict_facts { bearers_are_courtiers }
import ./verdict { Standing, allegiance, circling, holds_up, reaches_no_throne, standing }

pub data Seat {
  key cell: Int,
  name: Text,
  role: Int,
  // Who this is, if it's a throne.
  rival: Rival?,
  allegiance: Rival?,
  is_circling: Bool,
  // Every neighbor has been crossed out.
  is_stranded: Bool,
  mark: Mark,
  number: Int?,
  followers: Int,
  standing: Standing?,
}

// Whether all that a seat says is true of its cell, apart from the name and the costume.
pub spec fn is_true_of(seat: Seat, position: Position) -> Bool {
  cell = seat.cell
  position.court.grid.has(cell)
    and (every rival: Rival {
      (seat.rival == rival) == (position.court.throne(rival) == cell)
    })
    and (every rival: Rival {
      (seat.allegiance == rival) == holds_up(position, cell, rival)
    })
    and seat.is_circling == supports(position.backs(), cell, cell)
    and seat.is_stranded
      == (position.is_undecided(cell)
        and every way: Direction { position.choice(cell, way) is none })
    and seat.mark == position.marks[cell]
    and seat.number == position.court.numbers[cell]
    and seat.followers == size_of(position.backs(), cell)
    and seat.standing == standing(position, cell)
}

pub fn seats_of(position: Position) -> List<Seat> {
  claim result.size == position.court.grid.size()
  claim every cell, seat in result { seat.cell == cell and is_true_of(seat, position) }

  court = position.court
  backs = position.backs()
  circle = circling(position)
  court.grid.cells().map(cell => Seat {
    cell,
    name: capitalized(name(court, cell)),
    role: role(court, cell),
    rival: court.rival_at(cell),
    allegiance: allegiance(position, cell),
    is_circling: circle.has(cell),
    is_stranded: position.is_undecided(cell) and position.choices(cell).is_empty(),
    mark: position.marks[cell],
    number: court.numbers[cell],
    followers: following(backs, cell),
    standing: standing(position, cell),
  })
}

// The class that gives this person their colors.
pub fn Seat.colors(self) -> Literal {
  if @is_circling { return "circling" }
  house = if @rival is none { @allegiance } else { @rival }
  if house is some(rival) { rival.name } else { "unsettled" }
}

// Someone wears a circle's colors exactly when they're in one, and a rival's exactly when they are
// that rival or hold up their throne. Everyone else is unsettled.
pub proof fn colors_are_true(seat: Seat, position: Position, rival: Rival) {
  require is_true_of(seat, position)

  spec cell = seat.cell
  spec is_in_circle = supports(position.backs(), cell, cell)
  claim (seat.colors() == "circling") == is_in_circle
  claim (seat.colors() == rival.name)
    == (position.court.throne(rival) == cell or holds_up(position, cell, rival))
  claim (seat.colors() == "unsettled") == (reaches_no_throne(position, cell) and not is_in_circle)

  bearers_are_courtiers(position, cell, rival)
  first_step(position.backs(), cell, cell)
}

// Those who stand under a throne, with the humblest at the bottom.
pub fn bearers_of(seats: [Seat], rival: Rival) -> List<Seat> {
  claim is_permutation(result, seats.filter(seat => seat.allegiance == rival))
  claim every place in 1..result.size { result[place - 1].followers <= result[place].followers }

  seats.filter(seat => seat.allegiance == rival).sorted_by(seat => seat.followers)
}

pub fn Seat.has_wrong_count(self) -> Bool { @standing == :too_large or @standing == :too_small }

pub fn Seat.summary(self) -> Text {
  count = @followers.with_noun("follower", "followers")
  (some(number), some(verdict)) = (@number, @standing) else return "{@name} has {count}."
  match verdict {
    :unfinished => "{@name} has {@followers} of {number.with_noun("follower", "followers")} so far."
    :met => "{@name} has exactly {count}."
    :too_large => "{@name} has too many followers: {@followers}, not {number}."
    :too_small =>
      "{@name} has too few followers: {@followers} of {number}, and nobody else can join."
  }
}

// What a screen reader says in place of the drawing.
pub fn Seat.description(self, attempt: Attempt) -> Text {
  var text = @summary()
  if @mark.arrow is some(way) {
    text += " Points {way.name}{aside(attempt.footing(@cell, way))}."
  }

  for way in @mark.crossed {
    text += " Not {way.name}{aside(attempt.footing(@cell, way))}."
  }

  if @allegiance is some(rival) { text += " Holds up {rival.title}." }
  if @is_circling { text += " In a circle." }
  text
}

table aside(footing: Footing) -> Str {
  :firm     => ""
  :premise  => ", supposed, as the premise"
  :supposed => ", supposed"
}
