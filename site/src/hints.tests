import crc { crc32 }
import random
import ./puzzles { Puzzle, Rank }
import ./sketches { sketch, supposed }
import ./verdict { is_solved }

test "a mistake is pointed out before any deduction" {
  answer = sketch(["Q4 3< 2<", "0v 0> ^", "D1 > B1"])
  var position = Position(answer.court)
  position.apply(7, :back(:left))
  expect hint_for(Attempt(position), answer) == Hint { advice: :wrong_arrow, cell: 7, way: :left }
  position.apply(7, :clear)
  position.apply(5, :cross(:up))
  expect hint_for(Attempt(position), answer) == Hint { advice: :wrong_cross, cell: 5, way: :up }
  expect hint_for(Attempt(answer), answer) is none
}

test "hints alone solve a court, from blank or from scribbles, and never advise a mistake" {
  set_time_limit(120s)
  number = each(0..4)
  answer = Puzzle(Rank.all[each(0..4)], number + 1).answer
  var position = Position(answer.court), rng = random.new(number)
  for _ in 0..number * 12 {
    way = Direction.all[rng.below(4)]
    position.apply(
      rng.below(position.marks.size),
      if rng.chance(0.5) { :back(way) } else { :cross(way) },
    )
  }

  while hint_for(Attempt(position), answer) is some(hint) {
    position.apply(hint.cell, hint.change())
    if hint.advice is :must_back | :cannot_back {
      expect first_mistake(Attempt(position), answer, :firm) is none
    }
  }

  expect is_solved(position)
}

// Every mistake on the board, firm ones first, then the premise, and then the rest.
fn mistakes_in_turn(attempt: Attempt, answer: Position) -> List<(Footing, Int, Direction)> {
  firm = attempt.firm else panic("no supposition")
  var found = List<(Footing, Int, Direction)>()
  for cell in answer.court.courtiers() {
    (now, before) = (attempt.position.marks[cell], firm.marks[cell])
    for way in Direction.all.filter(it => now.arrow == it and answer.marks[cell].arrow != it) {
      kind: Footing = if attempt.premise?.cell == cell { :premise } else { :supposed }
      found.push((if before.arrow == way { :firm } else { kind }, cell, way))
    }

    for way in now.crossed.filter(it => answer.marks[cell].arrow == it) {
      found.push((if before.crossed.has(way) { :firm } else { :supposed }, cell, way))
    }
  }

  [Footing.firm, :premise, :supposed].flat_map(kind => found.filter(it => it.0 == kind))
}

const first_answer = Puzzle(:manor, 1).answer

test "in a supposition, hints name mistakes in turn, and still solve the court" (
  seed: u32,
  has_sound_start: Bool,
) {
  var attempt = supposed(first_answer.court, seed)
  if has_sound_start {
    attempt = Attempt.resumed(Position(first_answer.court), attempt.position, attempt.premise)
  }

  while hint_for(attempt, first_answer) is some(hint) {
    if attempt.is_supposing() and mistakes_in_turn(attempt, first_answer) is [first, ..] {
      expect (hint.blames, hint.cell, hint.way) == (some(first.0), first.1, first.2)
    } else {
      expect hint == hint_for(Attempt(attempt.position), first_answer)
    }

    attempt = hint.followed(attempt)
  }

  expect is_solved(attempt.position)
}

// A checksum of a rank's first ten courts, and of every step that hints advise in them.
fn fingerprint(rank: Rank) -> u32 {
  var record = ""
  for number in 1..=10 {
    answer = Puzzle(rank, number).answer
    for throne in answer.court.thrones { record.add("{throne} ") }
    for worn in answer.court.numbers { record.add("{worn else -1} ") }

    var position = Position(answer.court)
    while hint_for(Attempt(position), answer) is some(hint) {
      record.add("{hint.cell} {hint.advice.name} {hint.way.name} ")
      position.apply(hint.cell, hint.change())
    }
  }

  crc32(0, record)
}

test "the same courts get the same steps, in the same order" {
  set_time_limit(120s)
  expect Rank.all.map(fingerprint) == [454516641, 3458166913, 2973746400, 1821652727]
}
