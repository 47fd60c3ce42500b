// A player's work on one court: the marks on the board, and any supposition that's open.
import ./grid { Direction }
import ./position { Change, Position, can_mark, carries_out }

pub data Premise { cell: Int, way: Direction }

// What a mark rests on. The premise is one of the supposed marks.
pub type Footing = firm | premise | supposed

pub table Ending | label: Str {
  keep           | "Keep"
  take_back      | "Take back"
  rule_out       | "Rule out"
}

pub type Attempt {
  // The board as it's shown. The rules judge only this, so they can't tell supposed marks from
  // firm.
  pub readonly position: Position,
  // The marks that stood when the supposition opened, or none if there isn't one.
  pub readonly firm: Position? = none,
  pub readonly premise: Premise? = none,
}
  claim if @firm is some(firm) { firm.court == @position.court }
  claim if @premise is some(premise) { can_be_premise(premise, @position, @firm) }
  // Nothing changes the firm marks while a supposition is open.
  claim every method {
    old @firm is none or @firm is none or identical(@firm, old @firm)
  }

// Whether this is an arrow on the board, and not among the firm marks of an open supposition.
fn can_be_premise(premise: Premise, position: Position, firm: Position?) -> Bool {
  before = firm else return false
  position.court.is_courtier(premise.cell)
    and position.marks[premise.cell].arrow == premise.way
    and before.marks[premise.cell].arrow != premise.way
}

pub fn Attempt.new(take position: Position) -> Attempt { Attempt { position } }

// Picks up a saved supposition. A premise that isn't a supposed arrow is left out.
pub fn Attempt.resumed(take firm: Position, take position: Position, premise: Premise?) -> Attempt {
  require firm.court == position.court

  is_sound = premise is some(it) and can_be_premise(it, position, firm)
  Attempt { position, firm, premise: if is_sound { premise } else { none } }
}

pub fn Attempt.is_supposing(self) -> Bool { @firm is not none }

pub fn Attempt.is_blank(self) -> Bool { @position.is_blank() and not @is_supposing() }

pub fn Attempt.suppose(edit self) {
  claim identical(@position, old @position)
  claim if old @firm is none {
    @firm == @position and @premise is none
  } else {
    identical(self, old self)
  }

  if not @is_supposing() { @firm = copy @position }
}

pub fn Attempt.apply(edit self, cell: Int, change: Change) {
  claim @position.court == old @position.court and identical(@firm, old @firm)

  // The mark is made as it would be with no supposition.
  claim every other, mark in old @position.marks { other == cell or @position.marks[other] == mark }
  claim if can_mark(@position.court, cell, change) {
    carries_out(change, (old @position).marks[cell], @position.marks[cell])
  } else {
    @position.marks == old @position.marks
  }

  // The premise stays for as long as its arrow does. Otherwise a new supposed arrow takes over.
  claim if old @premise is some(it) and @position.marks[it.cell].arrow == it.way {
    @premise == it
  } else {
    every it: Premise {
      (@premise == it)
        == (can_be_premise(it, @position, @firm) and (old @position).marks[it.cell].arrow != it.way)
    }
  }

  if not @position.court.is_courtier(cell) { return }
  earlier = copy @position.marks[cell].arrow
  @position.apply(cell, change)
  if @premise is some(it) and not can_be_premise(it, @position, @firm) { @premise = none }
  if @premise is none and @position.marks[cell].arrow is some(way) and way != earlier {
    drawn = Premise { cell, way }
    if can_be_premise(drawn, @position, @firm) { @premise = drawn }
  }
}

pub fn Attempt.can_end(self, ending: Ending) -> Bool {
  claim result == (@firm is not none and (ending != :rule_out or @premise is not none))

  if ending == :rule_out { @premise is not none } else { @is_supposing() }
}

pub fn Attempt.end(edit self, ending: Ending) {
  claim if old @can_end(ending) { @firm is none } else { identical(self, old self) }
  claim if ending == :keep { identical(@position, old @position) }
  claim if ending == :take_back and old @firm is some(firm) { identical(@position, firm) }

  // Ruling out adds one cross to the firm marks, and costs none of their arrows.
  claim if ending == :rule_out and old @firm is some(firm) and old @premise is some(it) {
    @position.court == firm.court and every cell, mark in firm.marks {
      @position.marks[cell].arrow == mark.arrow
        and if cell == it.cell {
          carries_out(:cross(it.way), mark, @position.marks[cell])
        } else {
          @position.marks[cell] == mark
        }
    }
  }

  if not @can_end(ending) { return }
  if ending != :keep and @firm is some(firm) { @position = firm }
  if ending == :rule_out and @premise is some(it) { @position.apply(it.cell, :cross(it.way)) }
  @firm = none
  @premise = none
}

// Whether the board has a mark on this side that isn't among the firm ones.
pub spec fn is_supposed(attempt: Attempt, cell: Int, way: Direction) -> Bool {
  firm = attempt.firm else return false
  (now, before) = (attempt.position.marks[cell], firm.marks[cell])
  (now.arrow == way and before.arrow != way)
    or (now.crossed.has(way) and not before.crossed.has(way))
}

// The footing of the mark on one side of a courtier. With no supposition, every mark is firm.
pub fn Attempt.footing(self, cell: Int, way: Direction) -> Footing {
  require @position.court.grid.has(cell)
  claim (result != :firm) == is_supposed(self, cell, way)
  claim (result == :premise) == (@premise == Premise { cell, way })

  if @premise == (Premise { cell, way }) { return :premise }
  firm = @firm else return :firm
  is_new = if @position.marks[cell].crossed.has(way) {
    not firm.marks[cell].crossed.has(way)
  } else {
    @position.marks[cell].arrow == way and firm.marks[cell].arrow != way
  }

  if is_new { :supposed } else { :firm }
}
