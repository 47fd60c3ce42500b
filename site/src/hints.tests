import random
import ./puzzles { Puzzle, Rank }
import ./sketches { sketch }
import ./verdict { is_solved }

test "a mistake is pointed out before any deduction" {
  answer = sketch(["Q4 3< 2<", "0v 0> ^", "D1 > B1"])
  var position = Position(answer.court)
  position.apply(7, :back(:left))
  expect next_hint(position, answer) == Hint { advice: :wrong_arrow, cell: 7, way: :left }
  position.apply(7, :clear)
  position.apply(5, :cross(:up))
  expect next_hint(position, answer) == Hint { advice: :wrong_cross, cell: 5, way: :up }
  expect next_hint(answer, answer) is none
}

test "hints alone solve a court, from blank or from scribbles, and never advise a mistake" {
  set_time_limit(120s)
  number = each(0..4)
  answer = Puzzle(Rank.all[each(0..4)], number + 1).answer
  var position = Position(answer.court), rng = random.new(number)
  for _ in 0..number * 12 {
    way = Direction.all[rng.below(4)]
    position.apply(
      rng.below(position.marks.size),
      if rng.chance(0.5) { :back(way) } else { :cross(way) },
    )
  }

  while next_hint(position, answer) is some(hint) {
    position.apply(hint.cell, hint.change())
    if hint.advice is :must_back | :cannot_back { expect mistake(position, answer) is none }
  }

  expect is_solved(position)
}
