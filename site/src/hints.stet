// Picks the next thing to tell a player who is stuck.
import ./grid { Direction, Grid }
import ./objections { Inquiry, Objection, Reason }
import ./position { Change, Position }

pub type Advice = wrong_arrow | wrong_cross | must_back | cannot_back

pub data Hint { advice: Advice, cell: Int, way: Direction, objections: List<Objection> = [] }

pub fn Hint.target(self, grid: Grid) -> Int {
  grid.neighbor(@cell, @way) else panic("no hint faces a wall")
}

pub fn Hint.change(self) -> Change {
  match @advice {
    :wrong_arrow | :wrong_cross => :unmark(@way)
    :must_back => :back(@way)
    :cannot_back => :cross(@way)
  }
}

// A mistake comes first, since any deduction could rest on it. Only that looks at the answer.
pub fn next_hint(position: Position, answer: Position) -> Hint? {
  mistake(position, answer) else easiest_deduction(position)
}

fn mistake(position: Position, answer: Position) -> Hint? {
  for cell, mark in position.marks {
    truth = answer.marks[cell].arrow else continue
    if mark.arrow is some(way) and way != truth { return Hint { advice: :wrong_arrow, cell, way } }
    if mark.crossed.has(truth) { return Hint { advice: :wrong_cross, cell, way: truth } }
  }

  none
}

fn easiest_deduction(position: Position) -> Hint? {
  inquiry = Inquiry(position)
  var hints = List<Hint>()
  for cell in position.court.courtiers() {
    objections = inquiry.objections(cell)
    left = position.open_ways(cell).filter(way => objections.all(it => it.way != way))
    if left is [way] {
      hints.push(Hint {
        advice: :must_back,
        cell,
        way,
        objections: objections.sorted_by(it => -effort(it.reason)),
      })

      continue
    }

    // Plain objections are taken for granted by the others, so they aren't worth a cross.
    for objection in objections {
      if objection.reason is :circle(_) | :too_many(_, _) { continue }
      hints.push(Hint { advice: :cannot_back, cell, way: objection.way, objections: [objection] })
    }
  }

  hints.min_by(hint => hint.effort())
}

// An arrow is more satisfying than a cross, so a cross has to be this much easier to be chosen.
const cross_penalty = 12

fn Hint.effort(self) -> Int {
  penalty = if @advice == :cannot_back { cross_penalty } else { 0 }
  penalty + @objections.sum(objection => effort(objection.reason))
}

// Roughly how many people someone has to look at to check a reason.
fn effort(reason: Reason) -> Int {
  match reason {
    :circle(_) | :too_many(_, _) => 1
    :dead_end(_, passage) => 2 + passage.size
    :no_room(room) => 2 + room.members.size
  }
}
