// What the page says about a position: how each number stands, and whether the puzzle is solved.
import ./chains { following, follows, is_in_circle, size_of, supports }
import ./court { Rival }
import ./grid { Direction }
import ./position { Position }
import ./proofs/verdict_facts { holds_up_one_throne }

pub type Standing = unfinished | met | too_large | too_small

// Whether someone undecided is still free to back this leader, or one of their followers.
pub spec fn has_way_in(position: Position, leader: Int) -> Bool {
  any cell in 0..position.marks.size { is_way_in(position, cell, leader) }
}

spec fn is_way_in(position: Position, cell: Int, leader: Int) -> Bool {
  cell != leader and any way: Direction {
    position.choice(cell, way) is some(target)
      and (target == leader or supports(position.backs(), target, leader))
  }
}

pub spec fn holds_up(position: Position, cell: Int, rival: Rival) -> Bool {
  throne = position.court.throne(rival)
  cell != throne and supports(position.backs(), cell, throne)
}

pub spec fn reaches_no_throne(position: Position, cell: Int) -> Bool {
  position.court.is_courtier(cell) and not any rival: Rival { holds_up(position, cell, rival) }
}

fn can_grow(position: Position, leader: Int) -> Bool {
  claim result == has_way_in(position, leader)

  backs = position.backs()
  for cell in 0..backs.size {
    if cell == leader { continue }
    for index, way in Direction.all {
      invariant every earlier: Direction {
        if Int(earlier) < index and position.choice(cell, earlier) is some(it) {
          it != leader and not supports(backs, it, leader)
        }
      }

      target = position.choice(cell, way) else continue
      if target == leader or follows(backs, target, leader) { return true }
    }
  }

  false
}

// Returns none for someone who wears no number.
pub fn standing(position: Position, leader: Int) -> Standing? {
  require position.court.grid.has(leader)
  spec size = size_of(position.backs(), leader)
  claim if position.court.numbers[leader] is some(worn) {
    (result == :met) == (size == worn) and (result == :too_large) == (size > worn)
  } else {
    result is none
  }

  claim if position.court.numbers[leader] is some(worn) {
    (result == :too_small) == (size < worn and not has_way_in(position, leader))
  }

  number = try position.court.numbers[leader]
  count = following(position.backs(), leader)
  if count == number { return :met }
  if count > number { return :too_large }
  if can_grow(position, leader) { :unfinished } else { :too_small }
}

// The rival whose throne this courtier's chain of arrows ends at, if it gets that far.
pub fn allegiance(position: Position, cell: Int) -> Rival? {
  claim every rival: Rival { (result == rival) == holds_up(position, cell, rival) }

  proof holds_up_one_throne(position, cell)
  backs = position.backs()
  Rival.all.first_where(rival => follows(backs, cell, position.court.throne(rival)))
}

// The settled support that holds up a rival's throne.
pub fn support(position: Position, rival: Rival) -> Int {
  claim result == range_list(0, position.marks.size).count(cell => holds_up(position, cell, rival))

  following(position.backs(), position.court.throne(rival))
}

fn is_unsettled(position: Position, cell: Int) -> Bool {
  claim result == reaches_no_throne(position, cell)

  position.court.is_courtier(cell) and allegiance(position, cell) is none
}

// How many courtiers' support doesn't reach a throne.
pub fn unsettled(position: Position) -> Int {
  claim result
    == range_list(0, position.marks.size).count(cell => reaches_no_throne(position, cell))

  var count = 0
  for cell in 0..position.marks.size {
    if is_unsettled(position, cell) { count += 1 }
  }

  count
}

pub fn followers_of(position: Position, leader: Int) -> List<Int> {
  claim every cell in 0..position.marks.size {
    result.has(cell) == (cell != leader and supports(position.backs(), cell, leader))
  }

  backs = position.backs()
  position.court.grid.cells().filter(cell => follows(backs, cell, leader))
}

// Everyone whose own support comes back round to them.
pub fn circling(position: Position) -> List<Int> {
  claim every cell in 0..position.marks.size {
    result.has(cell) == supports(position.backs(), cell, cell)
  }

  backs = position.backs()
  position.court.grid.cells().filter(cell => is_in_circle(backs, cell))
}

pub fn is_solved(position: Position) -> Bool {
  spec court = position.court
  spec chains_end_at_thrones = every cell in 0..position.marks.size {
    not court.is_courtier(cell)
      or any rival: Rival { supports(position.backs(), cell, court.throne(rival)) }
  }

  spec numbers_are_true = every cell, worn in court.numbers {
    if worn is some(number) { size_of(position.backs(), cell) == number }
  }

  claim result == (chains_end_at_thrones and numbers_are_true)

  for cell in 0..position.marks.size {
    if is_unsettled(position, cell) { return false }
    if standing(position, cell) is some(it) and it != :met { return false }
  }

  true
}
