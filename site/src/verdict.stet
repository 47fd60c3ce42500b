// What the page says about a position: how each number stands, and whether the puzzle is solved.
import ./chains { following, follows, is_in_circle, supports }
import ./court { Rival }
import ./grid { Direction }
import ./position { Position }

pub type Standing = unfinished | met | too_large | too_small

// Whether someone undecided is still free to back this leader, or one of their followers.
pub fn can_grow(position: Position, leader: Int) -> Bool {
  backs = position.backs()
  for cell in 0..backs.size {
    for way in Direction.all {
      target = position.choice(cell, way) else continue
      if cell != leader and (target == leader or follows(backs, target, leader)) { return true }
    }
  }

  false
}

// Returns none for someone who wears no number.
pub fn standing(position: Position, leader: Int) -> Standing? {
  require position.court.grid.has(leader)
  spec size = following(position.backs(), leader)
  claim if position.court.numbers[leader] is some(worn) {
    (result == :met) == (size == worn) and (result == :too_large) == (size > worn)
  }

  number = try position.court.numbers[leader]
  count = following(position.backs(), leader)
  if count == number { return :met }
  if count > number { return :too_large }
  if can_grow(position, leader) { :unfinished } else { :too_small }
}

// The rival whose throne this courtier's chain of arrows ends at, if it gets that far.
pub fn allegiance(position: Position, cell: Int) -> Rival? {
  backs = position.backs()
  Rival.all.first_where(rival => follows(backs, cell, position.court.throne(rival)))
}

// The settled support that holds up a rival's throne.
pub fn support(position: Position, rival: Rival) -> Int {
  following(position.backs(), position.court.throne(rival))
}

pub fn is_unsettled(position: Position, cell: Int) -> Bool {
  position.court.is_courtier(cell) and allegiance(position, cell) is none
}

// How many courtiers' support doesn't reach a throne.
pub fn unsettled(position: Position) -> Int {
  claim result == range_list(0, position.marks.size).count(cell => is_unsettled(position, cell))

  var count = 0
  for cell in 0..position.marks.size {
    if is_unsettled(position, cell) { count += 1 }
  }

  count
}

// Everyone whose own support comes back round to them.
pub fn circling(position: Position) -> List<Int> {
  claim every cell in 0..position.marks.size {
    result.has(cell) == supports(position.backs(), cell, cell)
  }

  backs = position.backs()
  position.court.grid.cells().filter(cell => is_in_circle(backs, cell))
}

pub fn is_solved(position: Position) -> Bool {
  spec court = position.court
  spec chains_end_at_thrones = every cell in 0..position.marks.size {
    not court.is_courtier(cell)
      or any rival: Rival { supports(position.backs(), cell, court.throne(rival)) }
  }

  spec numbers_are_true = every cell, worn in court.numbers {
    if worn is some(number) { following(position.backs(), cell) == number }
  }

  claim result == (chains_end_at_thrones and numbers_are_true)

  for cell in 0..position.marks.size {
    if is_unsettled(position, cell) { return false }
    if standing(position, cell) is some(it) and it != :met { return false }
  }

  true
}
