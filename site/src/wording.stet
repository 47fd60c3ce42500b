// Puts hints into words.
import ./chains { following }
import ./court { Court }
import ./hints { Hint }
import ./names { capitalized, name }
import ./objections { Objection }
import ./position { Position }
import ./room { Room }

pub fn headline(court: Court, hint: Hint) -> Text {
  who = name(court, hint.cell)
  whom = name(court, hint.target(court.grid))
  match hint.advice {
    :wrong_arrow => "{who} doesn't back {whom}. That arrow is a mistake."
    :wrong_cross => "Don't rule out {who} backing {whom}. That cross is a mistake."
    :must_back if hint.objections.is_empty() =>
      "{who} must back {whom}. Every other way is crossed out."
    :must_back => "{who} must back {whom}."
    :cannot_back => "{who} can't back {whom}."
  }
}

pub fn explanation(position: Position, cell: Int, objection: Objection) -> Text {
  court = position.court
  who = name(court, cell)
  whom = name(court, objection.target)
  capitalized(match objection.reason {
    :circle(_) => "{whom} already follows {who}, so it would close a circle."
    :too_many(leader, _) if worn(court, leader) == 0 => "nobody backs someone who wears a 0."
    :too_many(leader, total) => excess(position, cell, leader, total)
    :dead_end(1, _) => "no number beyond {whom} has space left for {who}."
    :dead_end(party, _) =>
      "{who} brings a party of {party}, and no number beyond {whom} has space for so many."
    :no_room(room) => shortage(court, room)
  })
}

// The total may be more than the arrows show, and then the player needs to be told why.
fn excess(position: Position, cell: Int, leader: Int, total: Int) -> Text {
  court = position.court
  drawn = following(position.backs(), leader) + following(position.backs(), cell) + 1
  proviso = if total > drawn { ", once their own numbers were met" } else { "" }
  "{name(court, leader)} wears {worn(court, leader)}, but would end up with at least {total} followers{proviso}."
}

fn shortage(court: Court, room: Room) -> Text {
  needed = worn(court, room.leader).with_noun("follower", "followers")
  ceiling = if room.most == 0 {
    "Nobody else could get in."
  } else if room.most == 1 {
    "That would leave only the starred courtier."
  } else if room.most == room.members.size {
    "That would leave only the {room.most} starred courtiers."
  } else {
    "That would leave only {room.most}: whoever is starred, plus the numbers they wear."
  }

  "{name(court, room.leader)} needs {needed} and has no room to grow elsewhere. {ceiling}"
}

fn worn(court: Court, leader: Int) -> Int {
  court.numbers[leader] else panic("a leader wears a number")
}
