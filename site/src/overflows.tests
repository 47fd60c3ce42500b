import ./sketches { sketch }

test "the least overfilled number comes first, even if another is nearer" {
  position = sketch(["3 . . Q5", ". 2 0 .", ". . . .", "D4 . . B4"])
  expect overflows(position, 0, 1) == [
    Overflow { wearer: 3, space: 5, arriving: 6, picked_up: [1, 2] },
    Overflow { wearer: 5, space: 2, arriving: 5, picked_up: [1] },
    Overflow { wearer: 6, space: 0, arriving: 6, picked_up: [1, 2] },
  ]
}

test "a tie goes to the first in reading order" {
  position = sketch(["3 . . Q5", ". 4 0 .", ". . . .", "D4 . . B4"])
  expect overflows(position, 0, 1).map(it => it.wearer) == [3, 5, 6]
}

test "a courtier who is picked up brings their followers, and the lightest way is taken" {
  var position = sketch(["3 . . <", "0 . Q5 0", ". 0 . .", "D4 . . B4"])
  expect overflows(position, 0, 1)[0]
    == Overflow { wearer: 6, space: 5, arriving: 6, picked_up: [1, 5] }

  position.apply(5, :cross(:right))
  expect overflows(position, 0, 1)[0]
    == Overflow { wearer: 6, space: 5, arriving: 7, picked_up: [1, 2, 3] }
}

test "someone who follows the wearer already takes up space, and doesn't arrive again" {
  position = sketch(["3 . > Q5", ". 0 0 .", ". . . .", "D4 . . B4"])
  expect overflows(position, 0, 1)[0]
    == Overflow { wearer: 3, space: 4, arriving: 5, picked_up: [1] }
}

test "a number that only a circle leads to isn't beyond the target" {
  expect overflows(sketch([". . 2< Q5", ". 1^ . .", ". . . .", "D4 . . B4"]), 0, 1) == []
  expect overflows(sketch([". . < Q5", "^ 2< . .", ". . . .", "D4 . . B4"]), 0, 1) == []
}
