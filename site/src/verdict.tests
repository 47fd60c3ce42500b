import ./sketches { sketch }

test "a following isn't too small until the last way into it is gone" {
  var position = sketch(["Q3 < .", "> . .", "D . B"])
  expect standing(position, 0) == :unfinished
  position.apply(2, :back(:down))
  expect standing(position, 0) == :unfinished
  position.apply(4, :cross(:up))
  expect standing(position, 0) == :too_small
}

test "a number is met exactly, and a leader can't add to their own following" {
  expect standing(sketch(["Q2 < <", ". . .", "D . B"]), 0) == :met
  expect standing(sketch(["Q1 < <", ". . .", "D . B"]), 0) == :too_large
  expect standing(sketch(["Q1 < <", ". . .", "D . B"]), 1) is none
  expect standing(sketch(["Q 2 <", ". v v", "D . B"]), 1) == :too_small
}

test "only support that reaches a throne is settled" {
  position = sketch(["Q < <", "v > .", "D ^ B"])
  expect Rival.all.map(rival => support(position, rival)) == [2, 1, 0]
  expect unsettled(position) == 3
  expect allegiance(position, 2) == :queen and allegiance(position, 7) is none
}

test "a court with a circle isn't solved, though every number is met" {
  position = sketch(["Q0 > v", "v ^ <", "D1 > B1"])
  expect circling(position) == [1, 2, 4, 5]
  expect not is_solved(position)
}

test "a court is solved when all chains end at thrones and all numbers are met" {
  expect is_solved(sketch(["Q4 3< <", "v ^ <", "D1 > B1"]))
  expect not is_solved(sketch(["Q4 2< <", "v ^ <", "D1 > B1"]))
}
