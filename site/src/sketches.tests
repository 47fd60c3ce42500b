// Lets a test draw a position in text, or at random.
import random
import ./attempt { Attempt }
import ./court { Court }
import ./grid { Direction, Grid }
import ./position { Change, Position }

// Each cell is a word, in which Q, D or B is a rival's throne, digits are a number, and one of
// ^ > v < is an arrow. A cell with none of those is a dot.
pub fn sketch(rows: [Str]) -> Position {
  words = rows.flat_map(row => row.words().list().map(word => Text(word)))
  thrones = "QDB".bytes.filter_map(letter => words.find_where(word => word.has(letter)))
  numbers = words.map(word => word.bytes.filter(byte => byte.is_digit()).utf8_lossy().to_int())
  court = Court.checked(Grid { side: rows.size }, thrones, numbers) else panic("a bad sketch")

  var position = Position(court)
  for cell, word in words {
    for way in Direction.all {
      if word.has("^>v<"[Int(way)]) { position.apply(cell, :back(way)) }
    }
  }

  position
}

// Arrows and crosses with no regard for the answer, so that circles and wrong counts are common.
pub fn scribbled(court: Court, seed: u32) -> Position {
  var position = Position(court), rng = random.new(seed)
  for _ in 0..rng.below(court.grid.size() * 6) {
    way = Direction.all[rng.below(4)]
    position.apply(
      rng.below(court.grid.size()),
      if rng.chance(0.6) { :back(way) } else { :cross(way) },
    )
  }

  position
}

// Scribbles, and then an open supposition with more of them, which replace and rub out some.
pub fn supposed(court: Court, seed: u32) -> Attempt {
  var attempt = Attempt(scribbled(court, seed)), rng = random.new(seed +% 1)
  attempt.suppose()
  for _ in 0..rng.below(court.grid.size() * 2) {
    way = Direction.all[rng.below(4)]
    changes: List<Change> = [:back(way), :back(way), :cross(way), :unmark(way), :clear]
    attempt.apply(rng.below(court.grid.size()), changes[rng.below(changes.size)])
  }

  attempt
}

// Everyone's support flows to the leader, who backs one of them and crosses out the rest. That
// gives the widest arrows, side by side, and the longest counts.
pub fn funneled(court: Court, leader: Int, way: Direction) -> Position {
  var position = Position(court), joined: List<Int> = [leader], index = 0
  while index < joined.size {
    for side in Direction.all {
      next = court.grid.neighbor(joined[index], side) else continue
      if joined.has(next) or not court.is_courtier(next) { continue }
      position.apply(next, :back(side.opposite()))
      joined.push(next)
    }

    index += 1
  }

  for side in Direction.all {
    position.apply(leader, if side == way { :back(side) } else { :cross(side) })
  }

  position
}
