// Picks people out on the floor: those in a hint, those in trouble, or those in one following.
import ./evidence { Evidence }
import ./game
import ./grid { Direction }
import ./hinting
import ./hints { Hint }
import ./marks { Arrow, At, Cross }
import ./rebuttals { Rebuttal }
import ./verdict { followers_of }

// Dims everyone that the hint doesn't concern.
pub view Spotlight(hint: Hint) {
  rebuttal: read Rebuttal? = hinting.rebuttals.get(hinting.chosen_rebuttal)
  evidence = rebuttal?.evidence else Evidence {}
  named = evidence.named + [hint.cell, hint.target(game.grid)]
  concerned = named + evidence.starred + evidence.others

  // A mistake keeps its own look under the hint's, and a mark that's only proposed is solid.
  footing = game.shown_attempt.footing(hint.cell, hint.way)

  <g class="spotlight" aria-hidden="true">
    for cell in game.grid.cells() {
      <At cell={cell}>
        if not concerned.has(cell) {
          <rect class="veil" data-cell={cell} x="-50" y="-50" width="100" height="100"/>
        }
        if evidence.starred.has(cell) {
          <path
            class="star"
            data-cell={cell}
            d="M-35-47l3.5 8 8.5 1-6.5 6 2 8.5-7.5-4.5-7.5 4.5 2-8.5-6.5-6 8.5-1Z"
          />
        }
      </At>
    }
    <At cell={hint.cell}>
      <rect class="subject" x="-47" y="-47" width="94" height="94" rx="10"/>
      <g class="proposal {hint.advice.name}">
        if rebuttal is some(it) {
          for way in it.ways { <Cross cell={hint.cell} way={way} footing={:firm}/> }
        }
        if hint.advice == :wrong_cross {
          <Cross cell={hint.cell} way={hint.way} footing={footing}/>
        }
        if hint.advice is :must_back | :wrong_arrow {
          <Arrow
            cell={hint.cell}
            way={hint.way}
            followers={game.seats[hint.cell].followers}
            footing={footing}
          />
        }
      </g>
    </At>
    for seat in game.seats if named.has(seat.cell) {
      <At cell={seat.cell}><NameTag name={seat.name}/></At>
    }
  </g>
}

// Draws a border round a leader and all of their followers.
pub view FollowingOutline(leader: Int) {
  members = [leader] + followers_of(game.shown, leader)

  <g class="outline {game.seats[leader].colors()}" aria-hidden="true">
    for cell in members {
      <At cell={cell}>
        for way in Direction.all {
          if game.grid.neighbor(cell, way) is some(neighbor) and members.has(neighbor) { continue }
          <path data-cell={cell} d="M-50-50H50" transform="rotate({Int(way) * 90})"/>
        }
      </At>
    }
    <At cell={leader}><NameTag name={game.seats[leader].name}/></At>
  </g>
}

// Labels the people whom the counsel panel is complaining about.
pub view TroubleTags() {
  <g aria-hidden="true">
    for seat in game.seats if seat.is_circling or seat.is_stranded or seat.has_wrong_count() {
      <At cell={seat.cell}><NameTag name={seat.name}/></At>
    }
  </g>
}

// It's worn as a headband, clear of the number and of the marks on all four sides.
view NameTag(name: Str) {
  label = name.strip_prefix("The ") else name

  <text class="name-tag" y="-17" style.--letters={label.size}>{label}</text>
}
