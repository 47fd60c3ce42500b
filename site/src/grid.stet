// The square floor that everyone stands on. Its cells are numbered from 0, row by row.

pub table Direction | rows: Int | columns: Int {
  up                | -1        | 0
  right             | 0         | 1
  down              | 1         | 0
  left              | 0         | -1
}

pub fn Direction.opposite(self) -> Direction { Direction.all[(Int(self) + 2) % 4] }

pub type Side = Int where 2 <= it <= 7

pub data Grid { side: Side }

pub fn Grid.size(self) -> Int { @side * @side }

pub fn Grid.cells(self) -> List<Int> { List.filled_by(@size(), cell => cell) }

pub fn Grid.has(self, cell: Int) -> Bool { 0 <= cell < @size() }

pub fn Grid.row(self, cell: Int) -> Int { cell / @side }

pub fn Grid.column(self, cell: Int) -> Int { cell % @side }

pub fn Grid.cell_at(self, row: Int, column: Int) -> Int? {
  if 0 <= row < @side and 0 <= column < @side { row * @side + column } else { none }
}

// Returns none at a wall.
pub fn Grid.neighbor(self, cell: Int, direction: Direction) -> Int? {
  require @has(cell)
  spec row = @row(cell) + direction.rows
  spec column = @column(cell) + direction.columns
  claim (result is not none) == (0 <= row < @side and 0 <= column < @side)
  claim if result is some(next) { @has(next) and @row(next) == row and @column(next) == column }

  @cell_at(@row(cell) + direction.rows, @column(cell) + direction.columns)
}

// Returns none unless the two cells share a side.
pub fn Grid.direction_to(self, from: Int, to: Int) -> Direction? {
  Direction.all.first_where(direction => @neighbor(from, direction) == to)
}

test "neighbors share a side, and rows don't wrap round" {
  grid = Grid { side: 3 }
  expect Direction.all.map(direction => grid.neighbor(4, direction)) == [1, 5, 7, 3]
  expect Direction.all.map(direction => grid.neighbor(2, direction)) == [none, none, 5, 1]
  expect grid.direction_to(4, 3) == :left
  expect grid.direction_to(2, 3) is none and grid.direction_to(0, 4) is none
}
