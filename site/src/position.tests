import ./sketches { sketch }

fn small() -> Position { sketch(["Q . .", ". . .", "D . B"]) }

test "a courtier backs one neighbor at a time" {
  var position = small()
  position.apply(4, :back(:up))
  position.apply(4, :back(:left))
  expect position.backs() == [none, none, none, none, 3, none, none, none, none]
}

test "an arrow and a cross replace each other, and leave the other sides alone" {
  var position = small()
  position.apply(4, :cross(:down))
  position.apply(4, :cross(:up))
  expect position.choices(4) == [5, 3]
  position.apply(4, :back(:up))
  expect position.marks[4] == Mark { arrow: :up, crossed: [:down] }
  position.apply(4, :cross(:up))
  expect position.marks[4] == Mark { crossed: [:up, :down] }
  position.apply(4, :unmark(:down))
  expect position.marks[4] == Mark { crossed: [:up] }
  position.apply(4, :clear)
  expect position.is_blank()
}

test "nothing can be marked on a rival, toward a wall or off the floor" {
  var position = small()
  position.apply(0, :back(:right))
  position.apply(0, :cross(:right))
  position.apply(2, :back(:right))
  position.apply(2, :cross(:up))
  position.apply(9, :back(:up))
  expect position.is_blank()
}
