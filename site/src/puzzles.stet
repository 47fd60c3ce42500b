// Makes the courts. A rank and a number always give the same one.
import random { Rng }
import ./chains { following }
import ./court { Court }
import ./grid { Direction, Grid, Side }
import ./objections { deduce }
import ./position { Position }
import ./proofs/answers { solved_courts_agree }
import ./verdict { is_solved }

pub table Rank | title: Str | side: Side | fewest_numbers: Int {
  manor        | "Manor"    | 4          | 6
  castle       | "Castle"   | 5          | 9
  palace       | "Palace"   | 6          | 13
  empire       | "Empire"   | 7          | 0
}

pub type Puzzle { pub readonly answer: Position }
  // Every court that's set has an answer, and no other arrows solve it.
  claim is_solved(@answer)
  claim is_only_answer(@answer)
  claim @answer.court.has_numbered_thrones()

pub spec fn is_only_answer(answer: Position) -> Bool {
  every other: Position {
    if other.court == answer.court and is_solved(other) {
      every cell, mark in answer.marks { other.marks[cell].arrow == mark.arrow }
    }
  }
}

// Grows a random answer with a number on everyone, and then hides numbers for as long as deduction
// can still find it.
pub fn Puzzle.new(rank: Rank, number: Int) -> Puzzle {
  var rng = random.stream(number, Int(rank))
  grid = Grid { side: rank.side }
  loop {
    court = numbered_court(grid, edit rng) else continue
    var puzzle = solve(court) else continue
    puzzle.hide_numbers(rank.fewest_numbers, edit rng)
    return puzzle
  }
}

fn solve(court: Court) -> Puzzle? {
  proved require court.has_numbered_thrones()
  claim if result is some(puzzle) { puzzle.answer.court == court }

  var answer = Position(court)
  spec blank = answer
  deduce(edit answer)
  proof solved_courts_agree(blank, answer)
  if is_solved(answer) { Puzzle { answer } } else { none }
}

fn Puzzle.hide_numbers(edit self, fewest: Int, edit rng: Rng) {
  var courtiers = @answer.court.courtiers()
  rng.shuffle(edit courtiers)

  var shown = courtiers.size
  for cell in courtiers {
    invariant @answer.court.thrones == old @answer.court.thrones

    if shown == fewest { return }
    self = solve(@answer.court.without_number(cell)) else continue
    shown -= 1
  }
}

// Returns none if the thrones are side by side, or one rival has far more support than another.
fn numbered_court(grid: Grid, edit rng: Rng) -> Court? {
  claim if result is some(court) { court.has_numbered_thrones() }

  thrones = rng.sample(grid.cells(), 3)
  if thrones.any(a => thrones.any(b => grid.direction_to(a, b) is not none)) { return none }

  backs = grow_followings(grid, thrones, edit rng)
  if thrones.any(throne => not (grid.size() / 6 <= following(backs, throne) < grid.size() / 2)) {
    return none
  }

  Court.checked(grid, thrones, List.filled_by(grid.size(), cell => some(following(backs, cell))))
}

// How often the newest recruit does the next recruiting, which makes for long, winding chains.
const winding = 0.4

fn grow_followings(grid: Grid, thrones: [Int], edit rng: Rng) -> List<Int?> {
  var backs: List<Int?> = List.filled(grid.size(), none)
  var recruiters = thrones.list()
  while not recruiters.is_empty() {
    index = if rng.chance(winding) { recruiters.size - 1 } else { rng.below(recruiters.size) }
    recruiter = recruiters[index]
    neighbors = Direction.all.filter_map(way => grid.neighbor(recruiter, way))
    free = neighbors.filter(cell => backs[cell] is none and not thrones.has(cell))
    if rng.choice(free) is some(recruit) {
      backs[recruit] = recruiter
      recruiters.push(recruit)
    } else {
      _ = recruiters.remove(index)
    }
  }

  backs
}
