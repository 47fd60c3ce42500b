// A puzzle as it's set: where the rivals sit, and who wears which number.
import ./grid { Grid }

pub table Rival | title: Str {
  queen         | "the Queen"
  duke          | "the Duke"
  bishop        | "the Bishop"
}

pub type Court {
  pub readonly grid: Grid,
  // Each rival's cell, in the order of `Rival.all`.
  pub readonly thrones: [Int; 3],
  // The number that each cell wears, if any.
  pub readonly numbers: List<Int?>,
}
  claim @numbers.size == @grid.size()
  claim every cell in @thrones { @grid.has(cell) }
  claim @thrones[0] != @thrones[1] and @thrones[0] != @thrones[2] and @thrones[1] != @thrones[2]

// Returns none unless there are three different thrones on the floor, and an entry for each cell.
pub fn Court.checked(grid: Grid, thrones: [Int], take numbers: List<Int?>) -> Court? {
  [queen, duke, bishop] = thrones else return none
  if not (grid.has(queen) and grid.has(duke) and grid.has(bishop)) { return none }
  if queen == duke or queen == bishop or duke == bishop { return none }
  if numbers.size != grid.size() { return none }
  Court { grid, thrones: [queen, duke, bishop], numbers }
}

pub fn Court.throne(self, rival: Rival) -> Int { @thrones[Int(rival)] }

pub fn Court.rival_at(self, cell: Int) -> Rival? {
  claim every rival: Rival { (result == rival) == (@throne(rival) == cell) }

  Rival.all.first_where(rival => @throne(rival) == cell)
}

// Deduction relies on this, since it supposes that all support meets a number.
pub spec fn Court.has_numbered_thrones(self) -> Bool {
  every cell in @thrones { @numbers[cell] is not none }
}

pub fn Court.is_courtier(self, cell: Int) -> Bool { @grid.has(cell) and not @thrones.has(cell) }

pub fn Court.courtiers(self) -> List<Int> { @grid.cells().filter(cell => @is_courtier(cell)) }

pub fn Court.courtier_count(self) -> Int { @grid.size() - 3 }

pub fn Court.without_number(self, cell: Int) -> Court {
  var court = copy self
  court.numbers[cell] = none
  court
}
