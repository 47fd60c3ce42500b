// The floor of the court, drawn in layers: tiles, people, and then the player's marks.
import ./figures { Courtier, Monarch, Shield }
import ./game
import ./seats { Seat }

const cell_size = 100

pub view Board() {
  width = game.grid.side * cell_size

  <div class="frame">
    <svg id="board" viewBox="0 0 {width} {width}" role="group" aria-label="The court">
      for seat in game.seats { <At cell={seat.cell}><Person seat={seat}/></At> }
    </svg>
  </div>
}

// Moves the origin to the middle of a cell.
view At(cell: Int, children: view()) {
  x = game.grid.column(cell) * cell_size + cell_size / 2
  y = game.grid.row(cell) * cell_size + cell_size / 2

  <g transform="translate({x} {y})">children()</g>
}

view Person(seat: Seat) {
  is_dark = (game.grid.row(seat.cell) + game.grid.column(seat.cell)) % 2 == 1

  <g class="seat {seat.colors()}" data-cell={seat.cell} role="img" aria-label={seat.description()}>
    <rect class="tile" class.shaded={is_dark} x="-50" y="-50" width="100" height="100"/>
    <ellipse class="shadow" cy="33" rx="26" ry="6"/>
    if seat.rival is some(rival) {
      <Monarch rival={rival}/>
    } else {
      <Courtier role={seat.role} gaze={seat.mark.arrow}/>
    }
    if seat.number is some(number) and seat.standing is some(standing) {
      <Shield number={number} standing={standing}/>
      if standing != :met and (seat.followers > 0 or standing == :too_small) {
        <text class="tally" class.wrong={standing != :unfinished} x="47" y="47">
          "{seat.followers}/{number}"
        </text>
      }
    }
  </g>
}
