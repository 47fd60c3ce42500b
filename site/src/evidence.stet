// Whom to pick out on the floor, so that a player can check a reason.
import ./objections { Objection }
import ./overflows { overflows }
import ./position { Position }
import ./verdict { followers_of }

// The people that an objection talks about, counts, or otherwise rests on.
pub data Evidence { named: List<Int> = [], starred: List<Int> = [], others: List<Int> = [] }

pub fn evidence_for(position: Position, cell: Int, objection: Objection) -> Evidence {
  target = objection.target
  match objection.reason {
    :circle(members) => Evidence { named: [target], others: members }
    :too_many(leader, _) => Evidence {
      named: [target, leader],
      others: followers_of(position, leader) + followers_of(position, cell),
    }
    :dead_end(_, passage) => {
      var evidence = Evidence { named: [target], others: passage + followers_of(position, cell) }
      if overflows(position, cell, target).first() is some(closest) {
        evidence.named.push(closest.wearer)
        evidence.starred = closest.picked_up
        evidence.others += followers_of(position, closest.wearer)
      }

      evidence
    }
    :no_room(room) => Evidence { named: [target, room.leader], starred: room.members }
  }
}
