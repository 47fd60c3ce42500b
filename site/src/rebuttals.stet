// A hint's reasons as they're shown. Ways that would get the same words share one.
import ./evidence { Evidence, evidence_for }
import ./grid { Direction }
import ./hints { Hint }
import ./names { listed, name }
import ./objections { Objection }
import ./position { Position }
import ./wording { explanation }

pub data Rebuttal { ways: List<Direction>, question: Text, words: Text, evidence: Evidence }

pub fn rebuttals_of(position: Position, hint: Hint) -> List<Rebuttal> {
  var alike = Map<Text, List<Objection>>()
  for objection in hint.objections {
    alike.get_or_insert(explanation(position, hint.cell, objection), []).push(objection)
  }

  alike.map((words, objections) => {
    parts = objections.map(it => evidence_for(position, hint.cell, it))
    evidence = Evidence {
      named: parts.flat_map(it => it.named),
      starred: parts.flat_map(it => it.starred),
      others: parts.flat_map(it => it.others),
    }

    // The words count one way's stars, so the player needs to be told if there are more.
    shares_stars = parts.all(part => evidence.starred.all(cell => part.starred.has(cell)))
    Rebuttal {
      ways: objections.map(it => it.way),
      question: "Why not {listed(objections.map(it => name(position.court, it.target)), "or")}?",
      words: if shares_stars { words } else { "{words} These ways' stars are shown together." },
      evidence,
    }
  })
}
