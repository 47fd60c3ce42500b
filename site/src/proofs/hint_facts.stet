// What it means for a hint to be right, and what following one does. Nothing here runs.
import ../attempt { Attempt, Footing }
import ../grid { Direction }
import ../hints { Hint }
import ../position { Mark, Position, can_mark, carries_out }
import ../verdict { is_solved }
import ./answers { finishes, solution_settles }

// What each headline says, of the player's mark and of the answer.
pub spec fn is_right(hint: Hint, position: Position, answer: Position) -> Bool {
  require position.court == answer.court

  if not position.court.is_courtier(hint.cell) { return false }
  mark = position.marks[hint.cell]
  is_true_way = answer.marks[hint.cell].arrow == hint.way
  is_open = position.choice(hint.cell, hint.way) is not none
  match hint.advice {
    :wrong_arrow => mark.arrow == hint.way and not is_true_way
    :wrong_cross => mark.crossed.has(hint.way) and is_true_way
    :must_back => is_open and is_true_way
    :cannot_back => is_open and not is_true_way
  }
}

spec fn has_mark(position: Position, cell: Int, way: Direction) -> Bool {
  position.marks[cell].arrow == way or position.marks[cell].crossed.has(way)
}

spec fn has_mistake(position: Position, answer: Position, cell: Int, way: Direction) -> Bool {
  truth = answer.marks[cell].arrow else return false
  if way == truth {
    position.marks[cell].crossed.has(way)
  } else {
    position.marks[cell].arrow == way
  }
}

pub spec fn has_mistake_among(attempt: Attempt, answer: Position, footing: Footing) -> Bool {
  any cell in 0..attempt.position.marks.size {
    any way: Direction {
      has_mistake(attempt.position, answer, cell, way) and attempt.footing(cell, way) == footing
    }
  }
}

// Whether every answer that keeps the position's marks agrees with this advice.
pub spec fn is_forced(hint: Hint, position: Position) -> Bool {
  target = position.choice(hint.cell, hint.way) else return false
  hint.advice is :must_back | :cannot_back and every truth: List<Int?> {
    if finishes(truth, position) {
      (truth[hint.cell] == some(target)) == (hint.advice == :must_back)
    }
  }
}

// Following a hint changes the side that it's about, and leaves no mistake there.
pub proof fn following_helps(hint: Hint, position: Position, answer: Position, after: Mark) {
  require position.court == answer.court, is_right(hint, position, answer)
  require carries_out(hint.change(), position.marks[hint.cell], after)

  spec is_true_way = answer.marks[hint.cell].arrow == hint.way
  claim can_mark(position.court, hint.cell, hint.change()) and after != position.marks[hint.cell]
  claim if is_true_way { not after.crossed.has(hint.way) } else { after.arrow != hint.way }
}

// A hint that ends a supposition rubs out the firm mistake, or crosses out the wrong premise. It
// makes no mistake firm, and costs no firm mark that's right.
pub proof fn ending_does_no_harm(hint: Hint, attempt: Attempt, firm: Position, answer: Position) {
  require attempt.firm == firm, attempt.position.court == answer.court, hint.ends_supposition()
  require is_right(hint, attempt.position, answer), hint.advice is :wrong_arrow | :wrong_cross
  require hint.blames == attempt.footing(hint.cell, hint.way), is_solved(answer)

  spec after = hint.followed(attempt)
  claim after.firm is none and not has_mistake(after.position, answer, hint.cell, hint.way)
  claim has_mark(after.position, hint.cell, hint.way) == (hint.blames == :premise)
  claim every cell in 0..firm.marks.size {
    every way: Direction {
      if not has_mistake(firm, answer, cell, way) {
        not has_mistake(after.position, answer, cell, way)
          and (not has_mark(firm, cell, way) or has_mark(after.position, cell, way))
      }
    }
  }

  solution_settles(answer, hint.cell)
}
