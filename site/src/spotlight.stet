// Shows a hint on the floor, by dimming everyone that it doesn't concern.
import ./game
import ./hints { Hint }
import ./marks { Arrow, At, Cross }
import ./objections { Objection }

// The people that an objection talks about, counts, or otherwise rests on.
data Evidence { named: List<Int> = [], starred: List<Int> = [], others: List<Int> = [] }

fn evidence_for(cell: Int, objection: Objection) -> Evidence {
  target = objection.target
  match objection.reason {
    :circle(members) => Evidence { named: [target], others: members }
    :too_many(leader, _) => Evidence {
      named: [target, leader],
      others: game.followers_of(leader) + game.followers_of(cell),
    }
    :dead_end(_, passage) => Evidence { named: [target], others: passage + game.followers_of(cell) }
    :no_room(room) => Evidence { named: [target, room.leader], starred: room.members }
  }
}

pub view Spotlight(hint: Hint) {
  objection = hint.objections.get(game.chosen_objection)
  evidence = if objection is some(it) { evidence_for(hint.cell, it) } else { Evidence {} }
  named = evidence.named + [hint.cell, hint.target(game.grid)]
  concerned = named + evidence.starred + evidence.others

  <g class="spotlight" aria-hidden="true">
    for cell in game.grid.cells() {
      <At cell={cell}>
        if not concerned.has(cell) {
          <rect class="veil" data-cell={cell} x="-50" y="-50" width="100" height="100"/>
        }
        if evidence.starred.has(cell) {
          <path
            class="star"
            data-cell={cell}
            d="M-35-47l3.5 8 8.5 1-6.5 6 2 8.5-7.5-4.5-7.5 4.5 2-8.5-6.5-6 8.5-1Z"
          />
        }
      </At>
    }
    <At cell={hint.cell}>
      <rect class="subject" x="-47" y="-47" width="94" height="94" rx="10"/>
      <g class="proposal {hint.advice.name}">
        if objection is some(it) { <Cross cell={hint.cell} way={it.way}/> }
        if hint.advice == :wrong_cross { <Cross cell={hint.cell} way={hint.way}/> }
        if hint.advice is :must_back | :wrong_arrow {
          <Arrow cell={hint.cell} way={hint.way} followers={game.seats[hint.cell].followers}/>
        }
      </g>
    </At>
    for seat in game.seats if named.has(seat.cell) {
      <At cell={seat.cell}><NameTag name={seat.name}/></At>
    }
  </g>
}

// It sits in a corner, clear of the number.
view NameTag(name: Str) {
  <text class="name-tag" x="-46" y="45">{name.strip_prefix("The ") else name}</text>
}
