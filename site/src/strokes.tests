import ./sketches { sketch }

fn blank() -> Position { sketch(["Q . .", ". . .", "D . B"]) }

// A drag through the middles of these cells.
fn stroke_through(cells: [Int]) -> Stroke {
  court = blank().court
  var stroke = Stroke(0, :arrow, Spot { cell: cells[0], side: none })
  for cell in cells { stroke.move_to(court, Spot { cell, side: none }) }
  stroke
}

fn dragged(cells: [Int]) -> Position { stroke_through(cells).applied_to(Attempt(blank())).position }

// The premise's courtier, after these drags in a supposition. Cell 2 firmly backs cell 1.
fn premise_after(drags: [List<Int>]) -> Int? {
  var attempt = Attempt(dragged([2, 1]))
  attempt.suppose()
  for cells in drags { attempt = stroke_through(cells).applied_to(attempt) }
  attempt.premise?.cell
}

test "the premise is a drag's first supposed arrow, or the one that replaces the old premise" {
  expect premise_after([[5, 4, 3]]) == 5 and premise_after([[0, 3, 4, 5]]) == 3
  expect premise_after([[2, 1, 4, 7]]) == 1 and premise_after([[2, 1]]) is none
  expect premise_after([[4, 1], [7, 4, 3, 0]]) == 4
}

test "a quick drag fills in a straight line, and ends at a throne" {
  expect dragged([5, 3, 0, 1]) == sketch(["Q . .", "^ < <", "D . B"])
}

test "dragging out of a throne points everyone back at it" {
  expect dragged([0, 1, 4]) == sketch(["Q < .", ". ^ .", "D . B"])
}

test "going back along a drag takes its arrows back, and a diagonal draws nothing" {
  expect dragged([2, 1, 4, 1]) == sketch(["Q . <", ". . .", "D . B"])
  expect dragged([2, 1, 2]).is_blank() and dragged([2, 4]).is_blank()
}

test "a quick drag back past its start leaves no arrow behind" {
  expect dragged([4, 5, 3]) == sketch(["Q . .", ". < .", "D . B"])
  expect dragged([3, 0, 6]) == sketch(["Q . .", "v . .", "D . B"])
}

test "a drag that cuts a corner doesn't mark someone whom it went round" {
  expect dragged([3, 7, 8, 5]).marks[4].arrow is none
}

test "a drag that has strayed goes on once it's back beside the chain" {
  expect dragged([1, 5, 4, 5, 3]) == sketch(["Q v .", ". < .", "D . B"])
}

type Cell = Int where 0 <= it < 9

test "a quick drag draws the same as a slow one along the same lines" (
  start: Cell,
  moves: List<(Direction, Bool)>,
) {
  grid = Grid { side: 3 }
  var quick: List<Int> = [start], slow: List<Int> = [start], at: Int = start
  for (way, is_long) in moves {
    // Lines are filled in from the end of the chain, and not from a pointer that has run on past a
    // throne.
    has_strayed = stroke_through(slow).path.last() != at
    for _ in 0..1 + Int(is_long) {
      at = grid.neighbor(at, way) else at
      slow.push(at)
      if has_strayed { quick.push(at) }
    }

    quick.push(at)
  }

  expect dragged(quick) == dragged(slow)
}

type Nudge = Int where -1 <= it <= 1

// It may cut corners, and go round the outside of the floor.
test "a slow drag only joins people whom the pointer has been over" (
  start: Cell,
  moves: List<(Nudge, Nudge)>,
) {
  court = blank().court
  grid = court.grid
  var stroke = stroke_through([start]), touched: List<Int?> = [start]
  var row = grid.row(start), column = grid.column(start)
  for (down, across) in moves {
    row = (row + down).clamp(-1, grid.side)
    column = (column + across).clamp(-1, grid.side)
    under = grid.cell_at(row, column)
    touched.push(under)
    stroke.move_to(court, under.map(cell => Spot { cell, side: none }))
    for cell, backed in stroke.applied_to(Attempt(blank())).position.backs() {
      expect backed is none or (touched.has(cell) and touched.has(backed))
    }
  }
}

test "a press that wanders off the floor is no longer a tap" {
  position = sketch(["Q . .", ". . .", "D . B"])
  var stroke = Stroke(0, :arrow, Spot { cell: 2, side: :down })
  expect stroke.applied_to(Attempt(position)).position == sketch(["Q . v", ". . .", "D . B"])
  stroke.move_to(position.court, none)
  expect stroke.applied_to(Attempt(position)).position.is_blank()
}

test "a spot is a cell's middle or its nearest side" {
  grid = Grid { side: 2 }
  expect spot_at(grid, 0.75, 0.25) == Spot { cell: 1, side: none }
  expect spot_at(grid, 0.3, 0.58) == Spot { cell: 2, side: :up }
  expect spot_at(grid, 0.51, 0.8)
    == Spot { cell: 3, side: :left, is_on_rim: true, is_on_left: true }
  expect spot_at(grid, -0.01, 0.5) is none and spot_at(grid, 0.5, 1.0) is none
}

test "a drag that only brushes a cell's rim doesn't enter it" {
  position = sketch(["Q . .", ". . .", "D . B"])
  var stroke = Stroke(0, :arrow, Spot { cell: 2, side: none })
  stroke.move_to(position.court, Spot { cell: 1, side: none })
  stroke.move_to(position.court, Spot { cell: 4, side: :up, is_on_rim: true })
  expect stroke.applied_to(Attempt(position)).position == sketch(["Q . <", ". . .", "D . B"])
}
