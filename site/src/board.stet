// The floor of the court, drawn in layers: tiles, people, and then the player's marks. What
// becomes of a press on it is told in presses.stet.
import widgets/shortcuts { Listener }
import ./figures { Courtier, Monarch, Shield }
import ./game
import ./hinting
import ./keys { BoardKey }
import ./marks { At, Halo, Marks, Preview, cell_size }
import ./moves
import ./presses
import ./seats { Seat }
import ./spotlight { FollowingOutline, Spotlight, TroubleTags }
import ./strokes { Spot, spot_at }
import ./tools

pub view Board() {
  // This follows the pointer or the cursor, whichever was used last.
  var pointed_at: Spot? = none
  var cursor = 0
  var shows_cursor = false
  var listener = Listener()

  fn run(key: BoardKey) {
    @shows_cursor = true
    match key {
      :move(way) => @cursor = game.grid.neighbor(@cursor, way) else @cursor
      :draw(way) => moves.mark(@cursor, tools.chosen.toggle(game.position, @cursor, way))
      :clear => moves.mark(@cursor, :clear)
    }

    @pointed_at = Spot { cell: @cursor, side: none }
  }

  fn press(event: PointerEvent) {
    spot = spot_under(event) else return
    if not presses.is_drawing_button(event) { return }
    @cursor = spot.cell
    @shows_cursor = false
    presses.begin(event, spot)
  }

  fn move(event: PointerEvent) {
    spot = spot_under(event)
    if not event.touch { @pointed_at = spot }
    presses.move_to(event, spot)
  }

  width = game.grid.side * cell_size
  is_supposing = game.attempt.is_supposing()

  <div class="frame" class.solved={game.is_solved} class.supposing={is_supposing}>
    <svg
      id="board"
      viewBox="0 0 {width} {width}"
      style.--side={game.grid.side}
      role="application"
      tabindex="0"
      aria-activedescendant="seat-{@cursor}"
      aria-label={if is_supposing { "The court, with a supposition open" } else { "The court" }}
      on.keydown={if @listener.press(event, keys.board_keys) is some(key) { run(key) }}
      on.pointerdown={press(event)}
      on.pointermove={move(event)}
      on.pointerup={presses.release(event)}
      on.pointercancel={presses.cancel()}
      on.pointerleave={@pointed_at = none}
      on.blur={@pointed_at = none}
      on.contextmenu={event.prevent_default()}
    >
      for seat in game.seats { <At cell={seat.cell}><Person seat={seat}/></At> }
      <At cell={@cursor}>
        <rect
          class="cursor"
          class.in-use={@shows_cursor}
          x="-42"
          y="-42"
          width="84"
          height="84"
          rx="6"
        />
      </At>
      if @pointed_at is some(spot) and hinting.hint is none {
        <FollowingOutline leader={spot.cell}/>
      }
      if game.shown_attempt.premise is some(premise) { <Halo premise={premise}/> }
      for seat in game.seats { <At cell={seat.cell}><Marks seat={seat}/></At> }
      if hinting.hint is some(hint) { <Spotlight hint={hint}/> } else { <TroubleTags/> }
      if @pointed_at is some(spot) and presses.stroke is none { <Preview spot={spot}/> }
    </svg>
  </div>
}

fn spot_under(event: PointerEvent) -> Spot? {
  spot_at(game.grid, event.x / event.width, event.y / event.height)
}

view Person(seat: Seat) {
  diagonal = game.grid.row(seat.cell) + game.grid.column(seat.cell)

  <g
    id="seat-{seat.cell}"
    class="seat {seat.colors()}"
    data-cell={seat.cell}
    style.--diagonal={diagonal}
    role="img"
    aria-label={seat.description(game.shown_attempt)}
  >
    <rect class="tile" class.shaded={diagonal % 2 == 1} x="-50" y="-50" width="100" height="100"/>
    <ellipse class="shadow" cy="33" rx="26" ry="6"/>
    if seat.rival is some(rival) {
      <Monarch rival={rival} is_pleased={seat.standing == :met}/>
    } else {
      <Courtier role={seat.role} gaze={seat.mark.arrow}/>
    }
    if seat.number is some(number) and seat.standing is some(standing) {
      <Shield number={number} standing={standing}/>
      if standing != :met and (seat.followers > 0 or standing == :too_small) {
        <Tally count="{seat.followers}/{number}" is_wrong={standing != :unfinished}/>
      }
    }
  </g>
}

// It's worn on a ribbon across the top of the shield, since marks and frames have all of the rim.
view Tally(count: Str, is_wrong: Bool) {
  width = count.size * 9 + 5

  <g class="tally" class.wrong={is_wrong}>
    <rect x={-F64(width) / 2.0} y="-8" width={width} height="14" rx="4"/>
    <text y="4">{count}</text>
  </g>
}
