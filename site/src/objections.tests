import ./sketches { sketch }
import ./verdict { is_solved }

fn reason(position: Position, cell: Int, way: Direction) -> Reason? {
  Inquiry(position).objections(cell).first_where(it => it.way == way)?.reason
}

test "a courtier can't back their own follower" {
  position = sketch(["Q4 . <", ". > ^", "D1 . B1"])
  expect reason(position, 1, :down) == :circle([4, 5, 2, 1])
  expect reason(position, 1, :left) is none
}

test "a number counts toward the leader's total before its followers are found" {
  expect reason(sketch(["Q3 < 2", ". . .", "D0 . B3"]), 2, :left) == :too_many(0, 4)
}

test "a courtier can't leave a following that has no room to grow elsewhere" {
  position = sketch(["Q2 . . .", "v . . .", ". . . .", "D5 . . B6"])
  some(:no_room(room)) = reason(position, 1, :right) else panic("no objection")
  expect room.leader == 0 and room.most == 0
  expect reason(position, 1, :left) is none
}

test "a party can't go where every way on is too small for it" {
  position = sketch([". 3 . Q6", "1 . . .", ". . . .", "D4 . . B3"])
  expect reason(position, 1, :left) == :dead_end(4, [0, 4])
}

test "deduction solves a court that has one answer, and doesn't guess at one that has two" {
  var single = sketch(["Q4 3 2", "0 0 .", "D1 . B1"])
  deduce(edit single)
  expect single.backs() == [none, 0, 1, 6, 5, 2, none, 8, none]
  expect is_solved(single)

  var double = sketch(["Q4 3 .", "0 . .", "D1 . B1"])
  deduce(edit double)
  expect double.is_undecided(5)
}
