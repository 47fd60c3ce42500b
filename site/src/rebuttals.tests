import ./attempt { Attempt }
import ./hints { hint_for }
import ./puzzles { Puzzle, Rank }

test "no hint gives a reason twice, and each way keeps its words and everyone whom it concerns" {
  set_time_limit(120s)
  answer = Puzzle(Rank.all[each(0..4)], each(1, 2, 10)).answer
  var position = Position(answer.court)
  while hint_for(Attempt(position), answer) is some(hint) {
    shown = rebuttals_of(position, hint)
    expect Set.of(shown.map(it => it.words)).size == shown.size
    expect shown.sum(it => it.ways.size) == hint.objections.size
    for objection in hint.objections {
      [rebuttal] = shown.filter(it => it.ways.has(objection.way)) else panic("not one reason")
      own = evidence_for(position, hint.cell, objection)
      expect rebuttal.question.contains(name(answer.court, objection.target))
      expect own.named.all(cell => rebuttal.evidence.named.has(cell))
      expect own.starred.all(cell => rebuttal.evidence.starred.has(cell))
      expect own.others.all(cell => rebuttal.evidence.others.has(cell))

      words = explanation(position, hint.cell, objection)
      has_more_stars = rebuttal.evidence.starred.any(cell => not own.starred.has(cell))
      expect rebuttal.words.starts_with(words) and (rebuttal.words != words) == has_more_stars
    }

    position.apply(hint.cell, hint.change())
  }
}
