import ./sketches { sketch }

test "a numbered backer assures their leaders of their whole number" {
  survey = Survey(sketch(["Q6 < 2<", ". . ^", "D0 . B0"]))
  expect survey.assured[..3] == [4, 3, 1]
  expect survey.space(0) == 2 and survey.party(1) == 4
}
