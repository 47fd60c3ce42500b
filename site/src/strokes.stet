// Turns the pointer's movements into marks. Nothing changes until a stroke is applied, so one
// that's interrupted can simply be dropped.
import ./attempt { Attempt }
import ./court { Court }
import ./grid { Direction, Grid }
import ./position { Change, Position }

pub type Tool = arrow | cross

pub fn Tool.other(self) -> Tool {
  if self == :arrow { :cross } else { :arrow }
}

fn Tool.mark(self, way: Direction) -> Change {
  if self == :arrow { :back(way) } else { :cross(way) }
}

// Makes this tool's mark on one side of a courtier, or takes it away if it's there already.
pub fn Tool.toggle(self, position: Position, cell: Int, way: Direction) -> Change {
  mark = position.marks[cell]
  is_there = if self == :arrow { mark.arrow == way } else { mark.crossed.has(way) }
  if is_there { :unmark(way) } else { @mark(way) }
}

// These are distances from the middle of a cell, as a share of its width.
const side_starts = 0.24
const rim_starts = 0.42

// A place on the floor. `side` is none in the middle of the cell.
pub data Spot {
  cell: Int,
  side: Direction?,
  is_on_rim: Bool = false,
  // Which half of that side it's in, as seen from the middle.
  is_on_left: Bool = false,
}

// `x` and `y` run from 0 to 1 across the floor.
pub fn spot_at(grid: Grid, x: F64, y: F64) -> Spot? {
  (across, down) = (x * F64(grid.side), y * F64(grid.side))
  cell = try grid.cell_at(try down.floor().to_int(), try across.floor().to_int())
  (dx, dy) = (across - across.floor() - 0.5, down - down.floor() - 0.5)
  distance = max(dx.abs(), dy.abs())
  nearest = Direction.all.first_where(way => dx * F64(way.columns) + dy * F64(way.rows) >= distance)
  side = if distance > side_starts { nearest } else { none }
  Spot {
    cell,
    side,
    is_on_rim: distance > rim_starts,
    is_on_left: side is some(way) and dx * F64(way.rows) > dy * F64(way.columns),
  }
}

pub type Stroke {
  pub readonly pointer: Int,
  tool: Tool,
  path: List<Int>,
  // Where the pointer is, for as long as it has stayed in its first cell.
  tap: Spot?,
  // The pointer has gone on where the path couldn't follow.
  has_strayed: Bool = false,
}

pub fn Stroke.new(pointer: Int, tool: Tool, spot: Spot) -> Stroke {
  Stroke { pointer, tool, path: [spot.cell], tap: spot }
}

pub fn Stroke.is_drag(self) -> Bool { @tap is none }

pub fn Stroke.move_to(edit self, court: Court, to: Spot?) {
  spot = to else {
    @tap = none
    @has_strayed = true
    return
  }

  if @tap?.cell == spot.cell {
    @tap = spot
    return
  }

  // A hand that wobbles over the edge of a cell doesn't mean to enter it.
  if spot.is_on_rim { return }
  @tap = none
  is_beside_end = court.grid.direction_to(@last_cell(), spot.cell) is not none
  if is_beside_end or not @has_strayed { @run_to(court, spot.cell) }
  if @path.find(spot.cell) is some(index) { @path.truncate(index + 1) }
  @has_strayed = spot.cell != @last_cell()
}

fn Stroke.last_cell(self) -> Int { @path[@path.size - 1] }

// A quick drag skips cells, so this fills in a straight line. It stops at a throne, and doesn't
// guess at a diagonal.
fn Stroke.run_to(edit self, court: Court, end: Int) {
  grid = court.grid
  var at = @last_cell()
  rows = (grid.row(end) - grid.row(at)).clamp(-1, 1)
  columns = (grid.column(end) - grid.column(at)).clamp(-1, 1)
  way = Direction.all.first_where(it => it.rows == rows and it.columns == columns) else return
  while at != end {
    next = grid.neighbor(at, way) else panic("the end is on the floor")
    if @path.find(next) is some(index) {
      @path.truncate(index + 1)
    } else if @path.size == 1 or court.is_courtier(at) {
      @path.push(next)
    } else {
      return
    }

    at = next
  }
}

// The marks are made in the order that the pointer went, since the first may become the premise.
pub fn Stroke.applied_to(self, take attempt: Attempt) -> Attempt {
  if @tap is some(spot) { apply_tap(edit attempt, @tool, spot) }

  // Dragging out of a throne recruits, so those arrows point back the way that they came.
  is_recruiting = not attempt.position.court.is_courtier(@path[0])
  for index in 1..@path.size {
    (from, to) = (@path[index - 1], @path[index])
    (backer, backed) = if is_recruiting { (to, from) } else { (from, to) }
    way = attempt.position.court.grid.direction_to(backer, backed) else panic("a path has no gaps")
    attempt.apply(backer, @tool.mark(way))
  }

  attempt
}

pub fn after_tap(take attempt: Attempt, tool: Tool, spot: Spot) -> Attempt {
  apply_tap(edit attempt, tool, spot)
  attempt
}

fn apply_tap(edit attempt: Attempt, tool: Tool, spot: Spot) {
  way = spot.side else return
  neighbor = attempt.position.court.grid.neighbor(spot.cell, way) else return
  change = tool.toggle(attempt.position, spot.cell, way)

  // An arrow lies across two cells, and a tap on either half of it takes it away. Two that pass
  // each keep to their right.
  misses_own_arrow = change is :back(_) or (tool == :arrow and spot.is_on_left)
  if misses_own_arrow and attempt.position.backed_by(neighbor) == spot.cell {
    attempt.apply(neighbor, :unmark(way.opposite()))
  } else {
    attempt.apply(spot.cell, change)
  }
}
