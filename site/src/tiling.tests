// Looks for a second answer by tiling the floor. It shares no code with deduction, and is quick
// enough for the largest courts, where the search of every arrow in puzzles.tests isn't.
import ./court { Court }
import ./grid { Direction }
import ./puzzles { Puzzle, Rank, count_answers, half_played }

// Those whose support meets this wearer's number before any other. In an answer, each number has
// one household, and each courtier is in one. `members` has a bit for each cell.
data Household { wearer: Int, members: u64 = 0 }

fn bit(cell: Int) -> u64 { u64(1) << cell }

fn Household.has(self, cell: Int) -> Bool { (@members & bit(cell)) != 0 }

fn neighbors(court: Court, cell: Int) -> List<Int> {
  Direction.all.filter_map(way => court.grid.neighbor(cell, way))
}

// Finds each way to add `missing` followers, by taking or leaving whoever stands next to the
// household.
fn gather(
  court: Court,
  household: Household,
  missing: Int,
  beside: [Int],
  seen: u64,
  edit found: List<Household>,
) {
  if missing == 0 { found.push(household) }
  if missing <= 0 { return }
  for index, cell in beside {
    var further = beside[index + 1..].list(), now_seen = seen
    if court.numbers[cell] is none {
      for next in neighbors(court, cell) {
        if court.is_courtier(next) and (seen & bit(next)) == 0 { further.push(next) }
        now_seen |= bit(next)
      }
    }

    larger = Household { ..household, members: household.members | bit(cell) }
    gather(court, larger, missing - 1 - (court.numbers[cell] else 0), further, now_seen, edit found)
  }
}

fn households(court: Court) -> List<Household> {
  var found = List<Household>()
  for wearer, worn in court.numbers {
    number = worn else continue
    beside = neighbors(court, wearer).filter(cell => court.is_courtier(cell))
    var seen = bit(wearer)
    for cell in beside { seen |= bit(cell) }
    gather(court, Household { wearer }, number, beside, seen, edit found)
  }

  found
}

// A household's arrows are settled if it has no more sides that one could cross than it has
// members.
fn Household.has_one_shape(self, court: Court) -> Bool {
  members = court.courtiers().filter(cell => @has(cell))
  sides = members.sum(cell => neighbors(court, cell).count(next => {
    is_counted_from_there = court.numbers[cell] is none and next < cell
    next == @wearer or (@has(next) and court.numbers[next] is none and not is_counted_from_there)
  }))

  sides == members.size
}

// Each choice of households that has every one of these courtiers just once.
fn tilings(courtiers: [Int], candidates: [Household]) -> List<List<Household>> {
  hardest = courtiers.min_by(cell => candidates.count(it => it.has(cell))) else return [[]]
  candidates.filter(it => it.has(hardest)).flat_map(chosen => {
    others =
      candidates.filter(it => it.wearer != chosen.wearer and (it.members & chosen.members) == 0)
    tilings(courtiers.filter(cell => not chosen.has(cell)), others).map(rest => rest + [chosen])
  })
}

fn has_one_answer(court: Court) -> Bool {
  tilings(court.courtiers(), households(court)) is [only]
    and only.all(it => it.has_one_shape(court))
}

test "a court of any size has exactly one answer" {
  set_time_limit(120s)
  expect has_one_answer(Puzzle(Rank.all[each(0..4)], each(1..=12)).answer.court)
}

test "tiling finds a second answer whenever the search of every arrow does" (seed: u32) {
  (position, _) = half_played(seed) else return
  court = position.court
  if court.grid.side > 4 { return }
  var backs: List<Int?> = List.filled(court.grid.size(), none)
  expect has_one_answer(court) == (count_answers(court, edit backs, 0) == 1)
}
