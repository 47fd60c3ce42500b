// Draws arrows and crosses on the floor.
import ./attempt { Footing, Premise }
import ./game
import ./grid { Direction }
import ./seats { Seat }
import ./strokes { Spot, after_tap }
import ./tools

pub const cell_size = 100

// Moves the origin to the middle of a cell.
pub view At(cell: Int, children: view()) {
  x = game.grid.column(cell) * cell_size + cell_size / 2
  y = game.grid.row(cell) * cell_size + cell_size / 2

  <g transform="translate({x} {y})">children()</g>
}

pub view Marks(seat: Seat) {
  cell = seat.cell
  attempt = game.shown_attempt

  <g class="marks {seat.colors()}" data-cell={cell}>
    for way in seat.mark.crossed {
      <Cross cell={cell} way={way} footing={attempt.footing(cell, way)}/>
    }
    if seat.mark.arrow is some(way) {
      <Arrow cell={cell} way={way} followers={seat.followers} footing={attempt.footing(cell, way)}/>
    }
  </g>
}

// This is drawn before the marks, so that it hides none of them.
pub view Halo(premise: Premise) {
  <At cell={premise.cell}>
    <circle
      class="halo"
      data-cell={premise.cell}
      transform={placement(premise.cell, premise.way)}
      cy="-50"
      r="19"
    />
  </At>
}

// A faint copy of the mark that a click would make.
pub view Preview(spot: Spot) {
  way = spot.side else return

  seat = game.seats[spot.cell]
  tried = after_tap(game.shown_attempt, tools.for_pointer, spot)
  after = tried.position.marks[spot.cell]
  footing = tried.footing(spot.cell, way)
  adds_arrow = after.arrow == way and seat.mark.arrow != way
  adds_cross = after.crossed.has(way) and not seat.mark.crossed.has(way)

  if game.is_solved or not (adds_arrow or adds_cross) { return }

  <At cell={spot.cell}>
    <g class="preview">
      if adds_arrow {
        <Arrow cell={spot.cell} way={way} followers={seat.followers} footing={footing}/>
      }
      if adds_cross { <Cross cell={spot.cell} way={way} footing={footing}/> }
    </g>
  </At>
}

// An arrow widens with the support that it carries, as a river does.
pub view Arrow(cell: Int, way: Direction, followers: Int, footing: Footing) {
  shaft = 2.5 + F64(followers).sqrt() * 1.3
  head = shaft + 7.0

  <path
    class="arrow"
    class.supposed={footing != :firm}
    transform={placement(cell, way)}
    d="M{-shaft} -35V-52H{-head}L0 -67L{head} -52H{shaft}V-35Z"
  />
}

pub view Cross(cell: Int, way: Direction, footing: Footing) {
  <path
    class="cross"
    class.supposed={footing != :firm}
    transform={placement(cell, way)}
    d="M0-44l4-4 3 3-4 4 4 4-3 3-4-4-4 4-3-3 4-4-4-4 3-3Z"
  />
}

// Marks are drawn on the top side and turned. They step aside for an arrow that comes the other
// way.
fn placement(cell: Int, way: Direction) -> Text {
  "rotate({Int(way) * 90}) translate({if is_backed_from(cell, way) { 19 } else { 0 }} 0)"
}

fn is_backed_from(cell: Int, way: Direction) -> Bool {
  game.grid.neighbor(cell, way) is some(neighbor) and game.shown.backed_by(neighbor) == cell
}
