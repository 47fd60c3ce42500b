// What's kept between visits. Courts aren't saved, since their ids are enough to make them again.
import json { Json }
import ./attempt { Attempt, Premise }
import ./court { Court }
import ./position { Mark, Position }
import ./puzzles { Rank }
import ./verdict { is_solved }

pub type CourtNumber = Int where 1 <= it

pub data CourtId { rank: Rank, number: CourtNumber = 1 }

pub fn CourtId.slug(self) -> Text { "{@rank.name}-{@number}" }

pub fn CourtId.parse(slug: Str) -> CourtId? {
  (rank, some(number)) = slug.cut('-') else return none
  CourtId { rank: try Rank.from_name(rank), number: try CourtNumber.of(try number.to_int()) }
}

pub fn CourtId.plus(self, offset: Int) -> CourtId? {
  CourtId { rank: @rank, number: try CourtNumber.of(try @number.checked_add(offset)) }
}

// All the marks on a board whose supposition is open.
data Supposition { marks: List<Mark>, premise: Premise? = none }

pub type Progress {
  // The last court that was opened in each rank, with the latest of those at the end.
  opened: List<CourtId> = [],
  // The courts that have a crown.
  pub readonly solved: List<CourtId> = [],
  // The firm marks on each unfinished court, by its slug. A crowned court is here even if it's
  // blank, and is otherwise solved.
  begun: Map<Text, List<Mark>> = Map(),
  // These are kept apart, so that a page from before suppositions never takes a guess for firm.
  suppositions: Map<Text, Supposition> = Map(),
}
  // Nothing takes a crown away.
  claim every method {
    every id in old @solved { @solved.has(id) }
  }

pub Progress is Json

pub fn Progress.new() -> Progress { Progress {} }

pub fn Progress.latest(self) -> CourtId { @opened.last() else CourtId { rank: :manor } }

pub fn Progress.latest_in(self, rank: Rank) -> CourtId {
  @opened.first_where(id => id.rank == rank) else CourtId { rank }
}

pub fn Progress.note_opened(edit self, id: CourtId) {
  @opened.retain(other => other.rank != id.rank)
  @opened.push(id)
}

pub fn Progress.store(edit self, id: CourtId, attempt: Attempt) {
  // Only solving a court wins its crown, and only the first time.
  spec wins = is_solved(attempt.position) and not old @solved.has(id)
  claim @solved == if wins { old @solved + [id] } else { old @solved }

  // Solving a court keeps its supposition, so there's none left to save.
  claim @suppositions.has(id.slug()) == (attempt.is_supposing() and not is_solved(attempt.position))

  _ = @begun.swap_remove(id.slug())
  _ = @suppositions.swap_remove(id.slug())
  if is_solved(attempt.position) {
    if not @solved.has(id) { @solved.push(id) }
    return
  }

  firm = attempt.firm else attempt.position
  if @solved.has(id) or not firm.is_blank() { @begun[id.slug()] = firm.marks }
  if attempt.is_supposing() {
    @suppositions[id.slug()] = Supposition {
      marks: attempt.position.marks,
      premise: attempt.premise,
    }
  }
}

pub fn Progress.restore(self, id: CourtId, answer: Position) -> Attempt {
  // A hint is only proved right for marks on the answer's own court.
  claim result.position.court == answer.court
  claim not (result.is_supposing() and is_solved(result.position))

  marks = if @solved.has(id) and not @begun.has(id.slug()) {
    answer.marks.map(mark => Mark { arrow: mark.arrow })
  } else {
    copy @begun.get(id.slug()) else []
  }

  firm = replayed(answer.court, marks)
  supposition = @suppositions.get(id.slug()) else return Attempt(firm)
  position = replayed(answer.court, supposition.marks)
  if is_solved(position) { return Attempt(position) }
  Attempt.resumed(firm, position, supposition.premise)
}

// The marks are played again as moves, so a save that's been tampered with can't break a rule.
fn replayed(court: Court, marks: [Mark]) -> Position {
  claim result.court == court

  var position = Position(court)
  for cell, mark in marks {
    for way in mark.crossed { position.apply(cell, :cross(way)) }
    if mark.arrow is some(way) { position.apply(cell, :back(way)) }
  }

  position
}
