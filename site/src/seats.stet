// All that the page shows about each person on the floor.
import ./chains { following }
import ./court { Rival }
import ./names { capitalized, name, role }
import ./position { Mark, Position }
import ./verdict { Standing, allegiance, circling, standing }

pub data Seat {
  key cell: Int,
  name: Text,
  role: Int,
  // Who this is, if it's a throne.
  rival: Rival?,
  allegiance: Rival?,
  is_circling: Bool,
  // Every neighbor has been crossed out.
  is_stranded: Bool,
  mark: Mark,
  number: Int?,
  followers: Int,
  standing: Standing?,
}

pub fn seats_of(position: Position) -> List<Seat> {
  court = position.court
  backs = position.backs()
  circle = circling(position)
  court.grid.cells().map(cell => Seat {
    cell,
    name: capitalized(name(court, cell)),
    role: role(court, cell),
    rival: court.rival_at(cell),
    allegiance: allegiance(position, cell),
    is_circling: circle.has(cell),
    is_stranded: position.is_undecided(cell) and position.choices(cell).is_empty(),
    mark: position.marks[cell],
    number: court.numbers[cell],
    followers: following(backs, cell),
    standing: standing(position, cell),
  })
}

// The class that gives this person their colors.
pub fn Seat.colors(self) -> Literal {
  if @is_circling { return "circling" }
  house = if @rival is none { @allegiance } else { @rival }
  if house is some(rival) { rival.name } else { "unsettled" }
}

pub fn Seat.has_wrong_count(self) -> Bool { @standing == :too_large or @standing == :too_small }

pub fn Seat.summary(self) -> Text {
  count = @followers.with_noun("follower", "followers")
  (some(number), some(verdict)) = (@number, @standing) else return "{@name} has {count}."
  match verdict {
    :unfinished => "{@name} has {@followers} of {number.with_noun("follower", "followers")} so far."
    :met => "{@name} has exactly {count}."
    :too_large => "{@name} has too many followers: {@followers}, not {number}."
    :too_small =>
      "{@name} has too few followers: {@followers} of {number}, and nobody else can join."
  }
}

// What a screen reader says in place of the drawing.
pub fn Seat.description(self) -> Text {
  var text = @summary()
  if @mark.arrow is some(way) { text += " Points {way.name}." }
  for way in @mark.crossed { text += " Not {way.name}." }
  if @allegiance is some(rival) { text += " Holds up {rival.title}." }
  if @is_circling { text += " In a circle." }
  text
}
