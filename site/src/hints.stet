// Picks the next thing to tell a player who is stuck. The way in is `hint_for`.
import ./attempt { Attempt, Footing }
import ./grid { Direction, Grid }
import ./objections { Inquiry, Objection, Reason }
import ./position { Change, Position, can_mark, carries_out }
import ./proofs/answers { finishes, solution_finishes, solution_settles }
import ./proofs/hint_facts { has_mistake_among, is_forced, is_right }
import ./proofs/verdict_facts { goes_on_from }
import ./verdict { is_solved }

pub type Advice = wrong_arrow | wrong_cross | must_back | cannot_back

pub data Hint {
  advice: Advice,
  cell: Int,
  way: Direction,
  objections: List<Objection> = [],
  // Which kind of mark a mistake is, if a supposition is open.
  blames: Footing? = none,
}

pub fn Hint.target(self, grid: Grid) -> Int {
  grid.neighbor(@cell, @way) else panic("no hint faces a wall")
}

pub fn Hint.change(self) -> Change {
  match @advice {
    :wrong_arrow | :wrong_cross => :unmark(@way)
    :must_back => :back(@way)
    :cannot_back => :cross(@way)
  }
}

pub fn Hint.ends_supposition(self) -> Bool { @blames is some(:firm | :premise) }

pub fn Hint.followed(self, take attempt: Attempt) -> Attempt {
  claim if not @ends_supposition() and can_mark(attempt.position.court, @cell, @change()) {
    result.firm == attempt.firm
      and carries_out(@change(), attempt.position.marks[@cell], result.position.marks[@cell])
  }

  var next = attempt
  if @blames == :premise {
    next.end(:rule_out)
    return next
  }

  if @blames == :firm { next.end(:take_back) }
  next.apply(@cell, @change())
  next
}

// A mistake comes first, since any deduction could rest on it. A supposition rests on the firm
// marks and then on its premise, so their mistakes come before its own. With none open, every mark
// is firm.
pub fn hint_for(attempt: Attempt, answer: Position) -> Hint? {
  spec position = attempt.position
  spec is_its_answer =
    answer.court == position.court and answer.court.has_numbered_thrones() and is_solved(answer)
  claim if is_its_answer and result is some(hint) { is_right(hint, position, answer) }
  claim if is_its_answer and not goes_on_from(answer, position) {
    result?.advice is some(:wrong_arrow | :wrong_cross)
  }

  // Only in a supposition does it say which kind of mark a mistake is. It says so truly, and passes
  // over none of an earlier kind.
  claim if not attempt.is_supposing() { result?.blames is none }
  claim if is_its_answer and attempt.is_supposing() and result is some(hint) {
    if hint.advice is :wrong_arrow | :wrong_cross {
      hint.blames == attempt.footing(hint.cell, hint.way)
        and (hint.blames == :firm or not has_mistake_among(attempt, answer, :firm))
        and (hint.blames != :supposed or not has_mistake_among(attempt, answer, :premise))
    } else {
      hint.blames is none
    }
  }

  prove every cell in 0..answer.marks.size {
    if is_solved(answer) { not answer.is_undecided(cell) }
  } by {
    solution_settles(answer, cell)
  }

  proof if is_its_answer and goes_on_from(answer, position) { solution_finishes(answer, position) }
  first_mistake(attempt, answer, :firm)
    else first_mistake(attempt, answer, :premise)
    else first_mistake(attempt, answer, :supposed)
    else easiest_deduction(attempt.position)
}

// The first wrong mark of one footing, in reading order. Nothing else here looks at the answer.
fn first_mistake(attempt: Attempt, answer: Position, footing: Footing) -> Hint? {
  claim if answer.court == attempt.position.court {
    match result {
      some(hint) => hint.advice is :wrong_arrow | :wrong_cross
        and is_right(hint, attempt.position, answer)
        and attempt.footing(hint.cell, hint.way) == footing
      none => not has_mistake_among(attempt, answer, footing)
    }
  }

  claim if result is some(hint) {
    if attempt.is_supposing() { hint.blames == footing } else { hint.blames is none }
  }

  blames = if attempt.is_supposing() { some(footing) } else { none }
  for cell, mark in attempt.position.marks {
    truth = answer.marks[cell].arrow else continue
    if mark.arrow is some(way) and way != truth and attempt.footing(cell, way) == footing {
      return Hint { advice: :wrong_arrow, cell, way, blames }
    }

    if mark.crossed.has(truth) and attempt.footing(cell, truth) == footing {
      return Hint { advice: :wrong_cross, cell, way: truth, blames }
    }
  }

  none
}

fn easiest_deduction(position: Position) -> Hint? {
  claim if result is some(hint) { is_forced(hint, position) and hint.blames is none }

  inquiry = Inquiry(position)
  var hints = List<Hint>()
  for cell in position.court.courtiers() {
    invariant every hint in hints { is_forced(hint, position) and hint.blames is none }

    objections = inquiry.objections(cell)
    left = position.open_ways(cell).filter(way => objections.all(it => it.way != way))
    if left is [way] {
      prove every truth: List<Int?> {
        if finishes(truth, position) { truth[cell] == position.choice(cell, way) }
      }

      hints.push(Hint {
        advice: :must_back,
        cell,
        way,
        objections: objections.sorted_by(it => -effort(it.reason)),
      })

      continue
    }

    // Plain objections are taken for granted by the others, so they aren't worth a cross.
    for objection in objections {
      invariant every hint in hints { is_forced(hint, position) and hint.blames is none }

      if objection.reason is :circle(_) | :too_many(_, _) { continue }
      hints.push(Hint { advice: :cannot_back, cell, way: objection.way, objections: [objection] })
    }
  }

  hints.min_by(hint => hint.effort())
}

// An arrow is more satisfying than a cross, so a cross has to be this much easier to be chosen.
const cross_penalty = 12

fn Hint.effort(self) -> Int {
  penalty = if @advice == :cannot_back { cross_penalty } else { 0 }
  penalty + @objections.sum(objection => effort(objection.reason))
}

// Roughly how many people someone has to look at to check a reason.
fn effort(reason: Reason) -> Int {
  match reason {
    :circle(_) | :too_many(_, _) => 1
    :dead_end(_, passage) => 2 + passage.size
    :no_room(room) => 2 + room.members.size
  }
}
