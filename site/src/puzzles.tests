import ./court { Rival }
import ./objections { Inquiry }

data Tally { followers: Int = 0, last_member: Int }

// A slow model that shares nothing with the rules. It returns none if the arrows close a circle.
fn tally(backs: [Int?]) -> List<Tally>? {
  var tallies = List.filled_by(backs.size, cell => Tally { last_member: cell })
  for cell in 0..backs.size {
    var at = cell, steps = 0
    while backs[at] is some(next) {
      if steps == backs.size { return none }
      tallies[next].followers += 1
      tallies[next].last_member = max(tallies[next].last_member, cell)
      at = next
      steps += 1
    }
  }

  tallies
}

// Tries every arrow for every courtier from `cell` on.
pub fn count_answers(court: Court, edit backs: List<Int?>, cell: Int) -> Int {
  tallies = tally(backs) else return 0
  is_complete = cell == backs.size
  for leader, found in tallies {
    number = court.numbers[leader] else continue

    // Nobody can join a following once all of its neighbors have had their turn.
    is_final = is_complete or found.last_member + court.grid.side < cell
    if found.followers > number or (is_final and found.followers < number) { return 0 }
  }

  if is_complete { return 1 }
  if court.thrones.has(cell) { return count_answers(court, edit backs, cell + 1) }

  var answers = 0
  for way in Direction.all {
    backs[cell] = court.grid.neighbor(cell, way) else continue
    answers += count_answers(court, edit backs, cell + 1)
  }

  backs[cell] = none
  answers
}

test "a court has exactly one answer" {
  set_time_limit(120s)
  court = Puzzle(each(Rank.manor, Rank.castle), each(1..=12)).answer.court
  var backs: List<Int?> = List.filled(court.grid.size(), none)
  expect count_answers(court, edit backs, 0) == 1
}

test "the thrones' numbers add up to the courtiers, and only some courtiers wear one" {
  set_time_limit(120s)
  rank = Rank.all[each(0..4)]
  court = Puzzle(rank, each(1..=3)).answer.court
  worn = Rival.all.filter_map(rival => court.numbers[court.throne(rival)])
  expect worn.size == 3 and worn.sum() == rank.side * rank.side - 3
  expect worn.all(number => 2 <= number <= 45)  // The proof in heights.stet needs 2 to 49.
  expect court.numbers.count(number => number is none) >= court.courtier_count() / 3
}

// A random court with some true arrows and crosses on it, and the answer that they agree with.
pub fn half_played(seed: u32) -> (Position, List<Int?>)? {
  var rng = random.new(seed)
  grid = Grid { side: rng.between(3, 6) }
  thrones = rng.sample(grid.cells(), 3)
  backs = grow_followings(grid, thrones, edit rng)

  // The thrones have walled someone in.
  if backs.count(backed => backed is none) > 3 { return none }

  numbers: List<Int?> = grid.cells().map(cell => {
    if thrones.has(cell) or rng.chance(0.5) { some(following(backs, cell)) } else { none }
  })

  var position = Position(Court.checked(grid, thrones, numbers) else panic("a bad court"))
  for cell in grid.cells() {
    for way in Direction.all {
      is_true = grid.neighbor(cell, way) == backs[cell]
      if rng.chance(0.4) {
        position.apply(cell, if is_true { :back(way) } else { :cross(way) })
      }
    }
  }

  (position, backs)
}

test "nothing ever objects to a true loyalty, even in a court with many answers" (seed: u32) {
  (position, backs) = half_played(seed) else return
  inquiry = Inquiry(position)
  for cell in position.court.grid.cells() {
    expect inquiry.objections(cell).all(it => it.target != backs[cell])
  }
}

// Links and saves name a court only by its rank and number, so a change here would spoil them.
test "a rank and a number always give the same court" {
  court = Puzzle(:empire, 1).answer.court
  expect court.thrones == [33, 36, 42]
  expect court.numbers.filter_map(number => number)
    == [2, 1, 7, 1, 9, 7, 13, 11, 13, 19, 9, 0, 1, 18, 7, 4, 1]
}
