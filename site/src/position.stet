// A court with the player's arrows and crosses on it.
import ./court { Court }
import ./grid { Direction }

// What the player has noted about one courtier.
pub data Mark { arrow: Direction? = none, crossed: List<Direction> = [] }

pub type Change = back(Direction) | cross(Direction) | unmark(Direction) | clear

pub type Position { pub readonly court: Court, pub readonly marks: List<Mark> }
  claim @marks.size == @court.grid.size()
  claim every cell, mark in @marks { is_allowed(@court, cell, mark) }

// A rival backs nobody, and no arrow points through a wall or along a way that's crossed out.
fn is_allowed(court: Court, cell: Int, mark: Mark) -> Bool {
  direction = mark.arrow else return true
  court.is_courtier(cell)
    and court.grid.neighbor(cell, direction) is not none
    and not mark.crossed.has(direction)
}

pub fn Position.new(take court: Court) -> Position {
  claim result.court == court and result.is_blank()

  marks = List.filled(court.grid.size(), Mark {})
  Position { court, marks }
}

fn Mark.after(self, change: Change) -> Mark {
  match change {
    :back(way) => Mark { ..@without(way), arrow: way }
    :cross(way) => Mark {
      ..@without(way),
      crossed: Direction.all.filter(it => it == way or @crossed.has(it)),
    }
    :unmark(way) => @without(way)
    :clear => Mark {}
  }
}

fn Mark.without(self, way: Direction) -> Mark {
  Mark {
    arrow: if @arrow == way { none } else { @arrow },
    crossed: @crossed.filter(it => it != way),
  }
}

// Nothing can be marked on a rival, or toward a wall.
pub spec fn can_mark(court: Court, cell: Int, change: Change) -> Bool {
  court.is_courtier(cell) and match change {
    :back(way) | :cross(way) => court.grid.neighbor(cell, way) is not none
    :unmark(_) | :clear => true
  }
}

// The side that a change names ends up as asked. The other sides stay as they were, except that a
// new arrow replaces the old one.
pub spec fn carries_out(change: Change, before: Mark, after: Mark) -> Bool {
  every side: Direction {
    had_arrow = before.arrow == side
    had_cross = before.crossed.has(side)
    (after.arrow == side, after.crossed.has(side)) == match change {
      :back(way) => (side == way, had_cross and side != way)
      :cross(way) => (had_arrow and side != way, had_cross or side == way)
      :unmark(way) => (had_arrow and side != way, had_cross and side != way)
      :clear => (false, false)
    }
  }
}

pub fn Position.apply(edit self, cell: Int, change: Change) {
  claim @court == old @court
  claim every other, mark in old @marks { other == cell or @marks[other] == mark }
  claim if can_mark(@court, cell, change) {
    carries_out(change, (old @marks)[cell], @marks[cell])
  } else {
    @marks == old @marks
  }

  if not @court.is_courtier(cell) { return }
  if change is :back(way) | :cross(way) and @court.grid.neighbor(cell, way) is none { return }
  @marks[cell] = @marks[cell].after(change)
}

// Whom this cell's arrow points at.
pub fn Position.backed_by(self, cell: Int) -> Int? {
  require @court.grid.has(cell)

  @court.grid.neighbor(cell, try @marks[cell].arrow)
}

pub fn Position.backs(self) -> List<Int?> {
  claim result.size == @marks.size
  claim every cell, backed in result { backed == @backed_by(cell) }

  List.filled_by(@marks.size, cell => @backed_by(cell))
}

pub fn Position.is_undecided(self, cell: Int) -> Bool {
  @court.is_courtier(cell) and @marks[cell].arrow is none
}

// The neighbor in that direction, if this courtier is undecided and hasn't crossed them out.
pub fn Position.choice(self, cell: Int, way: Direction) -> Int? {
  spec is_open =
    @court.is_courtier(cell) and @marks[cell].arrow is none and not @marks[cell].crossed.has(way)
  claim if is_open { result == @court.grid.neighbor(cell, way) } else { result is none }

  if not @is_undecided(cell) or @marks[cell].crossed.has(way) { return none }
  @court.grid.neighbor(cell, way)
}

pub fn Position.choices(self, cell: Int) -> List<Int> {
  claim every target: Int {
    result.has(target) == any way: Direction { @choice(cell, way) == target }
  }

  Direction.all.filter_map(way => @choice(cell, way))
}

pub fn Position.open_ways(self, cell: Int) -> List<Direction> {
  claim every way: Direction { result.has(way) == (@choice(cell, way) is not none) }

  Direction.all.filter(way => @choice(cell, way) is not none)
}

pub fn Position.is_blank(self) -> Bool { @marks.all(mark => mark == Mark {}) }
