// The three thrones, each held aloft by the courtiers whose support reaches it.
import ./court { Rival }
import ./figures { Courtier, Monarch }
import ./game
import ./heights { bearer_height, claimed_by, rise, throne_height }
import ./promises { outlook, promise }
import ./seats { Seat, bearers_of }
import ./verdict { support }

const floor_y = 292
const lane_width = 23.0

fn seat_of(rival: Rival) -> Seat { game.seats[game.court.throne(rival)] }

pub view Hall() {
  <section class="hall" aria-label="The thrones">
    <svg viewBox="0 0 420 300" aria-hidden="true">
      for rival in Rival.all { <Tower rival={rival}/> }
      <rect class="ground" y={floor_y} width="420" height="8"/>
    </svg>
    <ul class="plaques">
      for rival in Rival.all { <Plaque rival={rival}/> }
    </ul>
    <Ledger/>
  </section>
}

view Tower(rival: Rival) {
  bearers = bearers_of(game.seats, rival)
  step = step_between(max(bearers.size, 2))
  lanes = (F64(bearer_height) / step).ceil().to_int_clamped(1, 4)
  is_met = seat_of(rival).standing == :met

  <g
    class="tower {rival.name}"
    class.met={is_met}
    transform="translate({70 + Int(rival) * 140} {floor_y})"
  >
    <path class="window" d="M-56 0V-215Q-56-262 0-286 56-262 56-215V0Z"/>
    <path class="goal" d="M-56 {-rise(game.court, claimed_by(game.court, rival)) - 3}H56"/>
    for place in 1..min(lanes, bearers.size) {
      height = F64(place) * step
      <rect class="stool" x={lane_x(place, lanes) - 11.0} y={-height} width="22" height={height}/>
    }
    for place, seat in bearers {
      <g class="bearer" style.translate="{lane_x(place, lanes)}px {-F64(place) * step}px">
        <g transform="scale(0.56) translate(0 -34)">
          <Courtier role={seat.role} gaze={:up} is_lifting/>
        </g>
      </g>
    }
    <g class="throne" style.translate="0px {-throne_height(game.shown, rival)}px">
      <g transform="scale(0.85) translate(0 -45)"><Monarch rival={rival} is_pleased={is_met}/></g>
      <rect class="litter" x="-50" y="-6" width="100" height="6" rx="3"/>
    </g>
  </g>
}

// Bearers are spaced evenly, from the floor to the throne that they hold up.
fn step_between(bearers: Int) -> F64 {
  F64(rise(game.court, bearers) - bearer_height) / F64(bearers - 1)
}

fn lane_x(place: Int, lanes: Int) -> F64 {
  (F64(place % lanes) - F64(lanes - 1) / 2.0) * lane_width
}

view Plaque(rival: Rival) {
  seat = seat_of(rival)
  promised = promise(game.shown, rival)

  <li class={rival.name}>
    <span class="name">{seat.name}</span>
    <span class="count">
      "{support(game.shown, rival)} of {claimed_by(game.court, rival)}"
      if seat.standing == :too_large { <em>" too many"</em> }
      if seat.standing == :too_small { <em>" too few"</em> }
    </span>
    <span class="promise">
      if promised > 0 { <span>" {promised} more promised"</span> }
    </span>
  </li>
}

view Ledger() {
  <p class="ledger">
    <span>
      for rival in Rival.all {
        <b class={rival.name}>"{support(game.shown, rival)}"</b> " + "
      }
      match outlook(game.shown) {
        :unpromised(unsettled) => { <b>"{unsettled}"</b> " unsettled" }
        :shared(promised, free) => {
          <b>"{promised}"</b> " promised"
          if free > 0 { " + " <b>"{free}"</b> " free" }
        }
        :overpromised(unsettled, promised) => { <b>"{unsettled}"</b> " of {promised} promised" }
      }
      " = {game.court.courtier_count()} courtiers"
    </span>
  </p>
}
