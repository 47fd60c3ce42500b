test "a following counts followers of followers, and not its leader" {
  backs: List<Int?> = [none, 0, 1, 1, 3, none]
  expect chain(backs, 4) == [3, 1, 0]
  expect List.filled_by(6, leader => following(backs, leader)) == [4, 3, 0, 1, 0, 0]
}

test "someone who only backs a circle isn't in it" {
  backs: List<Int?> = [1, 2, 0, 0, none]
  expect chain(backs, 3) == [0, 1, 2]
  expect List.filled_by(5, cell => is_in_circle(backs, cell)) == [true, true, true, false, false]
  expect following(backs, 0) == 3
}
