// A player who checks every sentence of a reason, by drawing arrows and counting heads. It's a slow
// model, and shares nothing with deduction.
import ./attempt { Attempt }
import ./chains { following, follows, is_in_circle }
import ./evidence { evidence_for }
import ./grid { Direction }
import ./hints { hint_for }
import ./names { capitalized, name }
import ./objections { Inquiry, Objection }
import ./overflows { overflows }
import ./position { Position }
import ./puzzles { Puzzle, Rank, half_played }
import ./wording { explanation }

// The followers that someone has so far, taking each backer's number at its word.
fn sure_of(position: Position, leader: Int) -> Int {
  court = position.court
  backers = court.grid.cells().filter(cell => position.backed_by(cell) == leader)
  backers.sum(cell => 1 + (court.numbers[cell] else sure_of(position, cell)))
}

// A first number that some support gets to, and the board with the arrows that take it there.
data Ending { wearer: Int, number: Int, board: Position }

fn Ending.excess(self) -> Int { sure_of(@board, @wearer) - @number }

// Draws an arrow, and then tries every way on from it that closes no circle.
fn endings(position: Position, cell: Int, way: Direction) -> List<Ending> {
  var board = copy position, at = cell
  board.apply(cell, :back(way))
  if is_in_circle(board.backs(), cell) { return [] }
  while board.backed_by(at) is some(next) {
    if board.court.numbers[next] is some(number) { return [Ending { wearer: next, number, board }] }
    at = next
  }

  board.open_ways(at).flat_map(onward => endings(board, at, onward))
}

// What's true of the number that the support gets to with no more arrows, if it's passed.
fn excess_truths(tried: Position, ending: Ending) -> List<Text> {
  if ending.board != tried or ending.excess() <= 0 { return [] }
  if ending.number == 0 { return ["nobody backs someone who wears a 0"] }
  total = sure_of(tried, ending.wearer)
  is_drawn = total == following(tried.backs(), ending.wearer)
  proviso = if is_drawn { "" } else { ", once their own numbers were met" }
  wearer = name(tried.court, ending.wearer)
  ["{wearer} wears {ending.number}, but would end up with at least {total} followers{proviso}"]
}

// Whether nobody without a star can get to one of these numbers first, and fit.
fn admit_only(tried: Position, wearers: [Int], starred: [Int]) -> Bool {
  tried.court.courtiers().all(cell => {
    if starred.has(cell) { return true }
    ways: List<Direction> = if tried.marks[cell].arrow is some(way) {
      [way]
    } else {
      tried.open_ways(cell)
    }

    // Of the outsiders on any way in, the last has to back an insider.
    ways.all(way => {
      next = tried.court.grid.neighbor(cell, way) else panic("a way through a wall")
      if not (starred.has(next) or wearers.has(next)) { return true }
      endings(tried, cell, way).all(it => not wearers.has(it.wearer) or it.excess() > 0)
    })
  })
}

// What's true of a following that couldn't be finished.
fn shortage_truths(tried: Position, leader: Int, starred: [Int]) -> List<Text> {
  numbers = tried.court.numbers
  needed = numbers[leader] else return []
  with_numbers = starred.sum(cell => 1 + (numbers[cell] else 0))
  wearers = starred.filter(cell => numbers[cell] is not none) + [leader]

  var truths = List<Text>()
  if with_numbers < needed and admit_only(tried, [leader], starred) {
    truths.push(
      "that would leave only {with_numbers}: whoever is starred, plus the numbers they wear"
    )
  }

  if starred.size < needed and admit_only(tried, wearers, starred) {
    truths.push(match starred.size {
      0 => "nobody else could get in"
      1 => "that would leave only the starred courtier"
      else => "that would leave only the {starred.size} starred courtiers"
    })
  }

  if truths.is_empty() { return [] }
  followers = needed.with_noun("follower", "followers")
  truths + ["{name(tried.court, leader)} needs {followers} and has no room to grow elsewhere"]
}

// Whom this ending adds to the wearer's following, apart from a courtier and their own followers.
fn Ending.picked_up(self, before: Position, cell: Int) -> List<Int> {
  backs = before.backs()
  outsiders = before.court.courtiers()
    .filter(it => it != cell and not follows(backs, it, cell) and not follows(backs, it, @wearer))

  outsiders.filter(it => follows(@board.backs(), it, @wearer))
}

// What's true of support that no number could take, naming the wearer who comes closest.
fn dead_end_truths(position: Position, cell: Int, way: Direction, starred: [Int]) -> List<Text> {
  court = position.court
  who = name(court, cell)
  ends = endings(position, cell, way)
  closest = ends.min_by(it => (it.excess(), it.wearer, it.picked_up(position, cell) != starred))
    else return ["that way, {who}'s support could never reach a throne"]
  if closest.excess() <= 0 or closest.picked_up(position, cell) != starred { return [] }

  wearer = closest.wearer
  taken = sure_of(position, wearer)
  total = sure_of(closest.board, wearer)
  is_drawn = total == following(closest.board.backs(), wearer)
  proviso = if is_drawn { "" } else { "counting followers promised by numbers but not yet drawn, " }
  space = if taken == closest.number {
    "no space left"
  } else {
    "space for {closest.number - taken}"
  }

  party = 1 + (court.numbers[cell] else sure_of(position, cell))
  setting_out = if party == 1 { who } else { "{who}'s party of {party}" }
  joining = total - taken - party
  unseen = joining - starred.size
  stars = if unseen == 0 { "starred" } else { "{starred.size} starred, {unseen} promised" }

  var truths: List<Text> = [
    "{proviso}{name(court, wearer)} has {space}, but at least {total - taken} would arrive",
    "that's {setting_out}, plus {joining} picked up on the way ({stars})",
  ]

  if ends.any(it => it.wearer != wearer) {
    truths.push("no other number that way can take them either")
  }

  truths
}

// The sentences of a reason that the board doesn't bear out. A new sentence counts as one of them
// until this file says when it's true.
fn untruths(position: Position, cell: Int, objection: Objection) -> List<Text> {
  court = position.court
  var tried = copy position
  tried.apply(cell, :back(objection.way))
  starred = evidence_for(position, cell, objection).starred
  truths: List<Text> = match objection.reason {
    :circle(_) if follows(position.backs(), objection.target, cell) => [
      "{name(court, objection.target)} already follows {name(court, cell)}, so it would close a circle",
    ]
    :circle(_) => []
    :too_many(_, _) =>
      endings(position, cell, objection.way).flat_map(it => excess_truths(tried, it))
    :dead_end(_, _) => dead_end_truths(position, cell, objection.way, starred)
    :no_room(room) => shortage_truths(tried, room.leader, starred)
  }

  words = explanation(position, cell, objection)
  sentences = words.split('.').list().map(it => Text(it.trim())).filter(it => not it.is_empty())
  sentences.filter(sentence => not truths.any(it => capitalized(it) == sentence))
}

// Those whom a reason names but doesn't tag, or counts but leaves in the dark. The spotlight tags
// the courtier themselves, whatever the reason.
fn overlooked(position: Position, cell: Int, objection: Objection) -> List<Int> {
  court = position.court
  var tried = copy position
  tried.apply(cell, :back(objection.way))
  words = explanation(position, cell, objection).lower_ascii()
  shown = evidence_for(position, cell, objection)
  lit = shown.named + shown.starred + shown.others
  court.grid.cells().filter(other => {
    is_counted = match objection.reason {
      :circle(_) => is_in_circle(tried.backs(), other)
      :too_many(leader, _) => follows(tried.backs(), other, leader)
      :dead_end(_, _) => follows(position.backs(), other, cell)
      :no_room(_) => false  // It counts only its stars, which `untruths` checks.
    }

    is_named = [" ", ",", "'"].any(
      after => " {words}".contains(" {name(court, other).lower_ascii()}{after}")
    )
    other != cell
      and ((is_named and not shown.named.has(other)) or (is_counted and not lit.has(other)))
  })
}

test "every reason is true of the board, as hints solve a court" {
  set_time_limit(120s)
  answer = Puzzle(Rank.all[each(0..4)], each(1..=5)).answer
  var position = Position(answer.court)
  while hint_for(Attempt(position), answer) is some(hint) {
    expect hint.objections.flat_map(it => untruths(position, hint.cell, it)) == []
    expect hint.objections.flat_map(it => overlooked(position, hint.cell, it)) == []
    position.apply(hint.cell, hint.change())
  }
}

test "every reason is true of the board, whatever the player has marked" (seed: u32) {
  (position, _) = half_played(seed) else return
  inquiry = Inquiry(position)
  for cell in position.court.courtiers() {
    expect inquiry.objections(cell).flat_map(it => untruths(position, cell, it)) == []
    expect inquiry.objections(cell).flat_map(it => overlooked(position, cell, it)) == []
  }
}

test "every number beyond a dead end is found, with the least that it's overfilled by" (seed: u32) {
  (position, _) = half_played(seed) else return
  inquiry = Inquiry(position)
  for cell in position.court.courtiers() {
    for objection in inquiry.objections(cell) {
      if objection.reason is not :dead_end(_, _) { continue }
      ends = endings(position, cell, objection.way)
      least = position.court.grid.cells().filter_map(wearer => {
        excesses = ends.filter(it => it.wearer == wearer).map(it => it.excess())
        (try excesses.min(), wearer)
      })

      found = overflows(position, cell, objection.target)
      expect found.map(it => (it.arriving - it.space, it.wearer)) == least.sorted()
    }
  }
}
