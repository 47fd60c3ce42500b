import ./sketches { sketch }

test "a following can't spread further than its number allows" {
  survey = Survey(sketch(["Q2 . . .", ". . . .", ". . . .", "D5 . . B6"]))
  expect Room(survey, 0, :heads).members.sorted() == [1, 2, 4, 5, 8]
  expect Room(survey, 0, :heads, absent: 1).members.sorted() == [4, 5, 8]
}

test "crosses, other loyalties and larger numbers all wall a following in" {
  var position = sketch(["Q3 . 3 .", ". v . .", ". . . .", "D4 . . B6"])
  position.apply(8, :cross(:up))
  expect Room(Survey(position), 0, :heads).members.sorted() == [1, 4]
}

test "a room that goes by numbers counts one in place of the people behind it" {
  survey = Survey(sketch(["Q4 1 . .", "0 . . .", ". . . .", "D4 . . B5"]))
  expect Room(survey, 0, :heads).most == 4
  expect Room(survey, 0, :numbers).most == 3
}
