// Picks the next thing to tell a player who is stuck.
import ./attempt { Attempt, Footing }
import ./grid { Direction, Grid }
import ./objections { Inquiry, Objection, Reason }
import ./position { Change, Mark, Position, can_mark, carries_out }
import ./promises { goes_on_from }
import ./proofs/answers { finishes, is_settled, solution_finishes }
import ./verdict { is_solved }

pub type Advice = wrong_arrow | wrong_cross | must_back | cannot_back

pub data Hint {
  advice: Advice,
  cell: Int,
  way: Direction,
  objections: List<Objection> = [],
  // Which kind of mark a mistake is, if a supposition is open.
  blames: Footing? = none,
}

pub fn Hint.target(self, grid: Grid) -> Int {
  grid.neighbor(@cell, @way) else panic("no hint faces a wall")
}

pub fn Hint.change(self) -> Change {
  match @advice {
    :wrong_arrow | :wrong_cross => :unmark(@way)
    :must_back => :back(@way)
    :cannot_back => :cross(@way)
  }
}

pub fn Hint.ends_supposition(self) -> Bool { @blames is some(:firm | :premise) }

pub fn Hint.followed(self, take attempt: Attempt) -> Attempt {
  if @blames == :premise {
    attempt.end(:rule_out)
    return attempt
  }

  if @blames == :firm { attempt.end(:take_back) }
  attempt.apply(@cell, @change())
  attempt
}

// What each headline says, of the player's mark and of the answer.
spec fn is_right(hint: Hint, position: Position, answer: Position) -> Bool {
  require position.court == answer.court

  if not position.court.is_courtier(hint.cell) { return false }
  mark = position.marks[hint.cell]
  is_true_way = answer.marks[hint.cell].arrow == hint.way
  is_open = position.choice(hint.cell, hint.way) is not none
  match hint.advice {
    :wrong_arrow => mark.arrow == hint.way and not is_true_way
    :wrong_cross => mark.crossed.has(hint.way) and is_true_way
    :must_back => is_open and is_true_way
    :cannot_back => is_open and not is_true_way
  }
}

// Following a hint changes the side that it's about, and leaves no mistake there.
pub proof fn following_helps(hint: Hint, position: Position, answer: Position, after: Mark) {
  require position.court == answer.court, is_right(hint, position, answer)
  require carries_out(hint.change(), position.marks[hint.cell], after)

  spec is_true_way = answer.marks[hint.cell].arrow == hint.way
  claim can_mark(position.court, hint.cell, hint.change()) and after != position.marks[hint.cell]
  claim if is_true_way { not after.crossed.has(hint.way) } else { after.arrow != hint.way }
}

// A supposition rests on the firm marks and then on its premise, so their mistakes come first.
pub fn hint_for(attempt: Attempt, answer: Position) -> Hint? {
  if not attempt.is_supposing() { return next_hint(attempt.position, answer) }
  mistake_among(attempt, answer, :firm)
    else mistake_among(attempt, answer, :premise)
    else mistake_among(attempt, answer, :supposed)
    else next_hint(attempt.position, answer)
}

fn mistake_among(attempt: Attempt, answer: Position, footing: Footing) -> Hint? {
  for cell, mark in attempt.position.marks {
    truth = answer.marks[cell].arrow else continue
    if mark.arrow is some(way) and way != truth and attempt.footing(cell, way) == footing {
      return Hint { advice: :wrong_arrow, cell, way, blames: footing }
    }

    if mark.crossed.has(truth) and attempt.footing(cell, truth) == footing {
      return Hint { advice: :wrong_cross, cell, way: truth, blames: footing }
    }
  }

  none
}

// A mistake comes first, since any deduction could rest on it. Only that looks at the answer.
pub fn next_hint(position: Position, answer: Position) -> Hint? {
  spec is_its_answer =
    answer.court == position.court and answer.court.has_numbered_thrones() and is_solved(answer)
  claim if is_its_answer and result is some(hint) { is_right(hint, position, answer) }
  claim if is_its_answer and not goes_on_from(answer, position) {
    result?.advice is some(:wrong_arrow | :wrong_cross)
  }

  proof if is_its_answer and goes_on_from(answer, position) { solution_finishes(answer, position) }
  mistake(position, answer) else easiest_deduction(position)
}

fn mistake(position: Position, answer: Position) -> Hint? {
  claim if answer.court == position.court and is_solved(answer) {
    match result {
      some(hint) => hint.advice is :wrong_arrow | :wrong_cross and is_right(hint, position, answer)
      none => goes_on_from(answer, position)
    }
  }

  prove every cell in 0..answer.marks.size {
    if is_solved(answer) { not answer.is_undecided(cell) }
  } by {
    is_settled(answer, cell)
  }

  for cell, mark in position.marks {
    truth = answer.marks[cell].arrow else continue
    if mark.arrow is some(way) and way != truth { return Hint { advice: :wrong_arrow, cell, way } }
    if mark.crossed.has(truth) { return Hint { advice: :wrong_cross, cell, way: truth } }
  }

  none
}

// Whether every answer that keeps the position's marks agrees with this advice.
spec fn is_forced(hint: Hint, position: Position) -> Bool {
  target = position.choice(hint.cell, hint.way) else return false
  hint.advice is :must_back | :cannot_back and every truth: List<Int?> {
    if finishes(truth, position) {
      (truth[hint.cell] == some(target)) == (hint.advice == :must_back)
    }
  }
}

fn easiest_deduction(position: Position) -> Hint? {
  claim if result is some(hint) { is_forced(hint, position) }

  inquiry = Inquiry(position)
  var hints = List<Hint>()
  for cell in position.court.courtiers() {
    invariant every hint in hints { is_forced(hint, position) }

    objections = inquiry.objections(cell)
    left = position.open_ways(cell).filter(way => objections.all(it => it.way != way))
    if left is [way] {
      prove every truth: List<Int?> {
        if finishes(truth, position) { truth[cell] == position.choice(cell, way) }
      }

      hints.push(Hint {
        advice: :must_back,
        cell,
        way,
        objections: objections.sorted_by(it => -effort(it.reason)),
      })

      continue
    }

    // Plain objections are taken for granted by the others, so they aren't worth a cross.
    for objection in objections {
      invariant every hint in hints { is_forced(hint, position) }

      if objection.reason is :circle(_) | :too_many(_, _) { continue }
      hints.push(Hint { advice: :cannot_back, cell, way: objection.way, objections: [objection] })
    }
  }

  hints.min_by(hint => hint.effort())
}

// An arrow is more satisfying than a cross, so a cross has to be this much easier to be chosen.
const cross_penalty = 12

fn Hint.effort(self) -> Int {
  penalty = if @advice == :cannot_back { cross_penalty } else { 0 }
  penalty + @objections.sum(objection => effort(objection.reason))
}

// Roughly how many people someone has to look at to check a reason.
fn effort(reason: Reason) -> Int {
  match reason {
    :circle(_) | :too_many(_, _) => 1
    :dead_end(_, passage) => 2 + passage.size
    :no_room(room) => 2 + room.members.size
  }
}
