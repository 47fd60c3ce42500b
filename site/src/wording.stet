// Puts hints and premises into words. Where a reason says "promised", its figure comes from
// `Survey.assured`, and not from promises.stet.
import ./attempt { Footing, Premise }
import ./chains { following }
import ./court { Court }
import ./hints { Hint }
import ./names { capitalized, name }
import ./objections { Objection }
import ./overflows { Overflow, overflows }
import ./position { Position }
import ./room { Room }

pub fn supposing(court: Court, premise: Premise?) -> Text {
  arrow = premise else return "Supposing… Draw an arrow as your premise."
  backed = court.grid.neighbor(arrow.cell, arrow.way) else panic("no arrow faces a wall")
  "Supposing that {name(court, arrow.cell)} backs {name(court, backed)}."
}

pub fn headline(court: Court, hint: Hint) -> Text {
  who = name(court, hint.cell)
  whom = name(court, hint.target(court.grid))
  match hint.advice {
    :wrong_arrow => "{who} doesn't back {whom}. {blame(hint.blames, "arrow")}"
    :wrong_cross => "Don't rule out {who} backing {whom}. {blame(hint.blames, "cross")}"
    :must_back if hint.objections.is_empty() =>
      "{who} must back {whom}. Every other way is crossed out."
    :must_back => "{who} must back {whom}."
    :cannot_back => "{who} can't back {whom}."
  }
}

fn blame(footing: Footing?, mark: Str) -> Text {
  match footing {
    none => "That {mark} is a mistake."
    some(:firm) => "That firm {mark} is a mistake from before the supposition."
    some(:premise) => "Your premise is a mistake."
    some(:supposed) => "That supposed {mark} is a mistake."
  }
}

pub fn explanation(position: Position, cell: Int, objection: Objection) -> Text {
  court = position.court
  who = name(court, cell)
  whom = name(court, objection.target)
  capitalized(match objection.reason {
    :circle(_) => "{whom} already follows {who}, so it would close a circle."
    :too_many(leader, _) if worn(court, leader) == 0 => "nobody backs someone who wears a 0."
    :too_many(leader, total) => excess(position, cell, leader, total)
    :dead_end(party, _) => dead_end(position, cell, objection.target, party)
    :no_room(room) => shortage(court, room)
  })
}

// The total may be more than the arrows show, and then the player needs to be told why.
fn excess(position: Position, cell: Int, leader: Int, total: Int) -> Text {
  court = position.court
  drawn = following(position.backs(), leader) + following(position.backs(), cell) + 1
  proviso = if total > drawn { ", once their own numbers were met" } else { "" }
  "{name(court, leader)} wears {worn(court, leader)}, but would end up with at least {total} followers{proviso}."
}

fn dead_end(position: Position, cell: Int, target: Int, party: Int) -> Text {
  who = name(position.court, cell)
  beyond = overflows(position, cell, target)
  closest = beyond.first() else return "that way, {who}'s support could never reach a throne."

  setting_out = if party == 1 { who } else { "{who}'s party of {party}" }
  joining = closest.arriving - party
  starred = closest.picked_up.size
  stars = if joining == starred {
    "starred"
  } else {
    "{starred} starred, {joining - starred} promised"
  }

  sum = "That's {setting_out}, plus {joining} picked up on the way ({stars})."
  others = if beyond.size > 1 { " No other number that way can take them either." } else { "" }
  "{overfilling(position, cell, closest)} {sum}{others}"
}

// Either figure may differ from what the arrows show, and then the player needs to be told why.
fn overfilling(position: Position, cell: Int, overflow: Overflow) -> Text {
  court = position.court
  backs = position.backs()
  is_drawn = overflow.space == worn(court, overflow.wearer) - following(backs, overflow.wearer)
    and overflow.arriving == 1 + following(backs, cell) + overflow.picked_up.size
  proviso = if is_drawn { "" } else { "counting followers promised by numbers but not yet drawn, " }
  space = if overflow.space == 0 { "no space left" } else { "space for {overflow.space}" }
  "{proviso}{name(court, overflow.wearer)} has {space}, but at least {overflow.arriving} would arrive."
}

fn shortage(court: Court, room: Room) -> Text {
  needed = worn(court, room.leader).with_noun("follower", "followers")
  ceiling = if room.most == 0 {
    "Nobody else could get in."
  } else if room.most == 1 {
    "That would leave only the starred courtier."
  } else if room.most == room.members.size {
    "That would leave only the {room.most} starred courtiers."
  } else {
    "That would leave only {room.most}: whoever is starred, plus the numbers they wear."
  }

  "{name(court, room.leader)} needs {needed} and has no room to grow elsewhere. {ceiling}"
}

fn worn(court: Court, leader: Int) -> Int {
  court.numbers[leader] else panic("a leader wears a number")
}
