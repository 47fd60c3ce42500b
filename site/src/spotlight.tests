import test_tabs { css }
import ./playing { open_with_marks }
import ./position { Position }
import ./progress { CourtId }
import ./puzzles { Puzzle, Rank }
import ./sketches { scribbled }

with test_tabs

test "no name tag lies over a mark or a number" {
  set_time_limit(120s)
  id = CourtId { rank: Rank.all[each(0..4)] }
  court = Puzzle(id.rank, id.number).answer.court

  // This tags every courtier, and the largest court has the longest names.
  var stranded = Position(court)
  for cell in court.courtiers() {
    for way in Direction.all { stranded.apply(cell, :cross(way)) }
  }

  tab = open_with_marks(id, each(stranded, scribbled(court, 1)))
  things = tab.bounding_boxes(css(".arrow, .cross, .shield, .tally"))
  for tag in tab.bounding_boxes(css(".name-tag")) {
    expect things.filter(thing => thing.overlaps(tag)) == []
  }
}
