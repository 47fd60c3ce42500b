import ./seats { seats_of }
import ./sketches { sketch }

test "a tie is proclaimed as a tie" {
  seats = seats_of(sketch(["Q2 < <", "v < v", "D2 > B2"]))
  expect proclamation(seats)
    == "The Queen, the Duke and the Bishop sit level, held up by 2 courtiers each."
  expect troubles(seats) == []
}

test "a rival who is lower has no part in a tie" {
  expect proclamation(seats_of(sketch(["Q0 > v", "v < v", "D3 < B3"])))
    == "The Duke and the Bishop sit level, held up by 3 courtiers each."
}

test "a courtier whose every neighbor is crossed out is a trouble" {
  var position = sketch(["Q2 . .", ". . .", "D2 . B2"])
  position.apply(2, :cross(:left))
  expect troubles(seats_of(position)) == []
  position.apply(2, :cross(:down))
  expect troubles(seats_of(position)) == ["Isolde has nobody left to back."]
}
