import ./sketches { sketch }

// The position after a drag through the middles of these cells.
fn dragged(cells: [Int]) -> Position {
  position = sketch(["Q . .", ". . .", "D . B"])
  var stroke = Stroke(0, :arrow, Spot { cell: cells[0], side: none })
  for cell in cells { stroke.move_to(position.court, Spot { cell, side: none }) }
  stroke.applied_to(position)
}

test "a quick drag fills in a straight line, and ends at a throne" {
  expect dragged([5, 3, 0, 1]) == sketch(["Q . .", "^ < <", "D . B"])
}

test "dragging out of a throne points everyone back at it" {
  expect dragged([0, 1, 4]) == sketch(["Q < .", ". ^ .", "D . B"])
}

test "going back along a drag takes its arrows back, and a diagonal draws nothing" {
  expect dragged([2, 1, 4, 1]) == sketch(["Q . <", ". . .", "D . B"])
  expect dragged([2, 1, 2]).is_blank() and dragged([2, 4]).is_blank()
}

test "a spot is a cell's middle or its nearest side" {
  grid = Grid { side: 2 }
  expect spot_at(grid, 0.75, 0.25) == Spot { cell: 1, side: none }
  expect spot_at(grid, 0.3, 0.58) == Spot { cell: 2, side: :up }
  expect spot_at(grid, 0.51, 0.8) == Spot { cell: 3, side: :left, is_on_rim: true }
  expect spot_at(grid, -0.01, 0.5) is none and spot_at(grid, 0.5, 1.0) is none
}

test "a drag that only brushes a cell's rim doesn't enter it" {
  position = sketch(["Q . .", ". . .", "D . B"])
  var stroke = Stroke(0, :arrow, Spot { cell: 2, side: none })
  stroke.move_to(position.court, Spot { cell: 1, side: none })
  stroke.move_to(position.court, Spot { cell: 4, side: :up, is_on_rim: true })
  expect stroke.applied_to(position) == sketch(["Q . <", ". . .", "D . B"])
}
