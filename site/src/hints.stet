// Picks the next thing to tell a player who is stuck.
import ./attempt { Attempt, Footing }
import ./grid { Direction, Grid }
import ./objections { Inquiry, Objection, Reason }
import ./position { Change, Mark, Position, can_mark, carries_out }
import ./proofs/answers { finishes, solution_finishes, solution_settles }
import ./proofs/verdict_facts { goes_on_from }
import ./verdict { is_solved }

pub type Advice = wrong_arrow | wrong_cross | must_back | cannot_back

pub data Hint {
  advice: Advice,
  cell: Int,
  way: Direction,
  objections: List<Objection> = [],
  // Which kind of mark a mistake is, if a supposition is open.
  blames: Footing? = none,
}

pub fn Hint.target(self, grid: Grid) -> Int {
  grid.neighbor(@cell, @way) else panic("no hint faces a wall")
}

pub fn Hint.change(self) -> Change {
  match @advice {
    :wrong_arrow | :wrong_cross => :unmark(@way)
    :must_back => :back(@way)
    :cannot_back => :cross(@way)
  }
}

pub fn Hint.ends_supposition(self) -> Bool { @blames is some(:firm | :premise) }

pub fn Hint.followed(self, attempt: Attempt) -> Attempt {
  claim if not @ends_supposition() and can_mark(attempt.position.court, @cell, @change()) {
    result.firm == attempt.firm
      and carries_out(@change(), attempt.position.marks[@cell], result.position.marks[@cell])
  }

  var next = attempt
  if @blames == :premise {
    next.end(:rule_out)
    return next
  }

  if @blames == :firm { next.end(:take_back) }
  next.apply(@cell, @change())
  next
}

// What each headline says, of the player's mark and of the answer.
spec fn is_right(hint: Hint, position: Position, answer: Position) -> Bool {
  require position.court == answer.court

  if not position.court.is_courtier(hint.cell) { return false }
  mark = position.marks[hint.cell]
  is_true_way = answer.marks[hint.cell].arrow == hint.way
  is_open = position.choice(hint.cell, hint.way) is not none
  match hint.advice {
    :wrong_arrow => mark.arrow == hint.way and not is_true_way
    :wrong_cross => mark.crossed.has(hint.way) and is_true_way
    :must_back => is_open and is_true_way
    :cannot_back => is_open and not is_true_way
  }
}

// Following a hint changes the side that it's about, and leaves no mistake there.
pub proof fn following_helps(hint: Hint, position: Position, answer: Position, after: Mark) {
  require position.court == answer.court, is_right(hint, position, answer)
  require carries_out(hint.change(), position.marks[hint.cell], after)

  spec is_true_way = answer.marks[hint.cell].arrow == hint.way
  claim can_mark(position.court, hint.cell, hint.change()) and after != position.marks[hint.cell]
  claim if is_true_way { not after.crossed.has(hint.way) } else { after.arrow != hint.way }
}

spec fn has_mark(position: Position, cell: Int, way: Direction) -> Bool {
  position.marks[cell].arrow == way or position.marks[cell].crossed.has(way)
}

spec fn has_mistake(position: Position, answer: Position, cell: Int, way: Direction) -> Bool {
  truth = answer.marks[cell].arrow else return false
  if way == truth {
    position.marks[cell].crossed.has(way)
  } else {
    position.marks[cell].arrow == way
  }
}

spec fn has_mistake_among(attempt: Attempt, answer: Position, footing: Footing) -> Bool {
  any cell in 0..attempt.position.marks.size {
    any way: Direction {
      has_mistake(attempt.position, answer, cell, way) and attempt.footing(cell, way) == footing
    }
  }
}

// A hint that ends a supposition rubs out the firm mistake, or crosses out the wrong premise. It
// makes no mistake firm, and costs no firm mark that's right.
pub proof fn ending_does_no_harm(hint: Hint, attempt: Attempt, firm: Position, answer: Position) {
  require attempt.firm == firm, attempt.position.court == answer.court, hint.ends_supposition()
  require is_right(hint, attempt.position, answer), hint.advice is :wrong_arrow | :wrong_cross
  require hint.blames == attempt.footing(hint.cell, hint.way), is_solved(answer)

  spec after = hint.followed(attempt)
  claim after.firm is none and not has_mistake(after.position, answer, hint.cell, hint.way)
  claim has_mark(after.position, hint.cell, hint.way) == (hint.blames == :premise)
  claim every cell in 0..firm.marks.size {
    every way: Direction {
      if not has_mistake(firm, answer, cell, way) {
        not has_mistake(after.position, answer, cell, way)
          and (not has_mark(firm, cell, way) or has_mark(after.position, cell, way))
      }
    }
  }

  solution_settles(answer, hint.cell)
}

// A supposition rests on the firm marks and then on its premise, so their mistakes come first.
pub fn hint_for(attempt: Attempt, answer: Position) -> Hint? {
  spec position = attempt.position
  spec is_its_answer =
    answer.court == position.court and answer.court.has_numbered_thrones() and is_solved(answer)
  claim if not attempt.is_supposing() { result == next_hint(position, answer) }
  claim if is_its_answer and result is some(hint) { is_right(hint, position, answer) }
  claim if is_its_answer and not goes_on_from(answer, position) {
    result?.advice is some(:wrong_arrow | :wrong_cross)
  }

  // It says truly which kind of mark a mistake is, and passes over none of an earlier kind.
  claim if is_its_answer and attempt.is_supposing() and result is some(hint) {
    if hint.advice is :wrong_arrow | :wrong_cross {
      hint.blames == attempt.footing(hint.cell, hint.way)
        and (hint.blames == :firm or not has_mistake_among(attempt, answer, :firm))
        and (hint.blames != :supposed or not has_mistake_among(attempt, answer, :premise))
    } else {
      hint.blames is none
    }
  }

  prove every cell in 0..answer.marks.size {
    if is_solved(answer) { not answer.is_undecided(cell) }
  } by {
    solution_settles(answer, cell)
  }

  if not attempt.is_supposing() { return next_hint(attempt.position, answer) }
  mistake_among(attempt, answer, :firm)
    else mistake_among(attempt, answer, :premise)
    else mistake_among(attempt, answer, :supposed)
    else next_hint(attempt.position, answer)
}

fn mistake_among(attempt: Attempt, answer: Position, footing: Footing) -> Hint? {
  claim if answer.court == attempt.position.court {
    match result {
      some(hint) => hint.advice is :wrong_arrow | :wrong_cross
        and is_right(hint, attempt.position, answer)
        and hint.blames == footing
        and attempt.footing(hint.cell, hint.way) == footing
      none => not has_mistake_among(attempt, answer, footing)
    }
  }

  for cell, mark in attempt.position.marks {
    truth = answer.marks[cell].arrow else continue
    if mark.arrow is some(way) and way != truth and attempt.footing(cell, way) == footing {
      return Hint { advice: :wrong_arrow, cell, way, blames: footing }
    }

    if mark.crossed.has(truth) and attempt.footing(cell, truth) == footing {
      return Hint { advice: :wrong_cross, cell, way: truth, blames: footing }
    }
  }

  none
}

// A mistake comes first, since any deduction could rest on it. Only that looks at the answer.
pub fn next_hint(position: Position, answer: Position) -> Hint? {
  spec is_its_answer =
    answer.court == position.court and answer.court.has_numbered_thrones() and is_solved(answer)
  claim if is_its_answer and result is some(hint) { is_right(hint, position, answer) }
  claim if is_its_answer and not goes_on_from(answer, position) {
    result?.advice is some(:wrong_arrow | :wrong_cross)
  }

  claim result?.blames is none

  proof if is_its_answer and goes_on_from(answer, position) { solution_finishes(answer, position) }
  mistake(position, answer) else easiest_deduction(position)
}

fn mistake(position: Position, answer: Position) -> Hint? {
  claim if answer.court == position.court and is_solved(answer) {
    match result {
      some(hint) => hint.advice is :wrong_arrow | :wrong_cross and is_right(hint, position, answer)
      none => goes_on_from(answer, position)
    }
  }

  prove every cell in 0..answer.marks.size {
    if is_solved(answer) { not answer.is_undecided(cell) }
  } by {
    solution_settles(answer, cell)
  }

  for cell, mark in position.marks {
    truth = answer.marks[cell].arrow else continue
    if mark.arrow is some(way) and way != truth { return Hint { advice: :wrong_arrow, cell, way } }
    if mark.crossed.has(truth) { return Hint { advice: :wrong_cross, cell, way: truth } }
  }

  none
}

// Whether every answer that keeps the position's marks agrees with this advice.
spec fn is_forced(hint: Hint, position: Position) -> Bool {
  target = position.choice(hint.cell, hint.way) else return false
  hint.advice is :must_back | :cannot_back and every truth: List<Int?> {
    if finishes(truth, position) {
      (truth[hint.cell] == some(target)) == (hint.advice == :must_back)
    }
  }
}

fn easiest_deduction(position: Position) -> Hint? {
  claim if result is some(hint) { is_forced(hint, position) and hint.blames is none }

  inquiry = Inquiry(position)
  var hints = List<Hint>()
  for cell in position.court.courtiers() {
    invariant every hint in hints { is_forced(hint, position) and hint.blames is none }

    objections = inquiry.objections(cell)
    left = position.open_ways(cell).filter(way => objections.all(it => it.way != way))
    if left is [way] {
      prove every truth: List<Int?> {
        if finishes(truth, position) { truth[cell] == position.choice(cell, way) }
      }

      hints.push(Hint {
        advice: :must_back,
        cell,
        way,
        objections: objections.sorted_by(it => -effort(it.reason)),
      })

      continue
    }

    // Plain objections are taken for granted by the others, so they aren't worth a cross.
    for objection in objections {
      invariant every hint in hints { is_forced(hint, position) and hint.blames is none }

      if objection.reason is :circle(_) | :too_many(_, _) { continue }
      hints.push(Hint { advice: :cannot_back, cell, way: objection.way, objections: [objection] })
    }
  }

  hints.min_by(hint => hint.effort())
}

// An arrow is more satisfying than a cross, so a cross has to be this much easier to be chosen.
const cross_penalty = 12

fn Hint.effort(self) -> Int {
  penalty = if @advice == :cannot_back { cross_penalty } else { 0 }
  penalty + @objections.sum(objection => effort(objection.reason))
}

// Roughly how many people someone has to look at to check a reason.
fn effort(reason: Reason) -> Int {
  match reason {
    :circle(_) | :too_many(_, _) => 1
    :dead_end(_, passage) => 2 + passage.size
    :no_room(room) => 2 + room.members.size
  }
}
