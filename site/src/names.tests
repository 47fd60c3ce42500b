import ./grid { Grid }

test "no two people share a name, even in the largest court" {
  grid = Grid { side: 7 }
  numbers: List<Int?> = List.filled(grid.size(), none)
  court = Court.checked(grid, [each(0..7), each(7..14), 48], numbers) else panic("a bad court")
  expect Set.of(grid.cells().map(cell => name(court, cell))).size == grid.size()
}
