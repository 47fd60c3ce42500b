import ./sketches { sketch }

test "a numbered backer promises their whole number" {
  survey = Survey(sketch(["Q6 < 2<", ". . ^", "D0 . B0"]))
  expect survey.promised[..3] == [4, 3, 1]
  expect survey.space(0) == 2 and survey.party(1) == 4
}

test "a following can't spread further than its number allows" {
  survey = Survey(sketch(["Q2 . . .", ". . . .", ". . . .", "D5 . . B6"]))
  expect Room(survey, 0, :heads).members.sorted() == [1, 2, 4, 5, 8]
  expect Room(survey, 0, :heads, absent: 1).members.sorted() == [4, 5, 8]
}

test "crosses, other loyalties and larger numbers all wall a following in" {
  var position = sketch(["Q3 . 3 .", ". v . .", ". . . .", "D4 . . B6"])
  position.apply(8, :cross(:up))
  expect Room(Survey(position), 0, :heads).members.sorted() == [1, 4]
}

test "promises count a number in place of the people behind it" {
  survey = Survey(sketch(["Q4 1 . .", "0 . . .", ". . . .", "D4 . . B5"]))
  expect Room(survey, 0, :heads).most == 4
  expect Room(survey, 0, :promises).most == 3
}
