import ./sketches { sketch }

// The courtier in cell 1 firmly backs the Queen, and the one in cell 4 has a firm cross above.
fn supposing() -> Attempt {
  var attempt = Attempt(sketch(["Q < .", ". . .", "D . B"]))
  attempt.apply(4, :cross(:up))
  attempt.suppose()
  attempt
}

test "a firm mark that's drawn again is still firm, and can't be the premise" {
  var attempt = supposing()
  attempt.apply(1, :back(:down))
  expect attempt.footing(1, :down) == :premise
  attempt.apply(1, :back(:left))
  attempt.apply(4, :unmark(:up))
  attempt.apply(4, :cross(:up))
  expect attempt == supposing()
}

test "a mark of the other kind on a firm mark's side is supposed" {
  var attempt = supposing()
  attempt.apply(1, :cross(:left))
  expect attempt.footing(1, :left) == :supposed and attempt.premise is none
  attempt.apply(4, :back(:up))
  expect attempt.footing(4, :up) == :premise
  attempt.end(:rule_out)
  expect attempt == Attempt(supposing().position)
}

test "once the premise has gone, only a new arrow takes over" {
  var attempt = supposing()
  attempt.apply(3, :back(:up))
  attempt.apply(5, :back(:down))
  expect attempt.premise == Premise { cell: 3, way: :up }
  attempt.apply(3, each(Change.clear, :unmark(:up), :cross(:up)))
  attempt.apply(5, :back(:down))
  attempt.apply(2, :back(:up))
  expect attempt.premise is none and not attempt.can_end(:rule_out)
  attempt.apply(7, :back(:left))
  expect attempt.premise == Premise { cell: 7, way: :left }
}

test "moves mark the board as they would with no supposition, and Take back undoes them all" (
  moves: List<(u8, Change)>,
) {
  var attempt = supposing(), plain = supposing().position
  for (cell, change) in moves {
    attempt.apply(cell % 9, change)
    plain.apply(cell % 9, change)
    attempt.suppose()
  }

  expect attempt.position == plain
  attempt.end(:take_back)
  expect attempt == Attempt(supposing().position)
}
