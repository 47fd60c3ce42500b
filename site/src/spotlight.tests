// Name tags, and the outline of a following. What a hint picks out is in counsel.tests.
import test_tabs { BrowserTab, css, open_tab }
import ./playing { cells_with, drag, open_with_marks, point }
import ./position { Position }
import ./progress { CourtId }
import ./puzzles { Puzzle, Rank }
import ./sketches { scribbled }

with test_tabs

test "no name tag lies over a mark or a number" {
  set_time_limit(120s)
  id = CourtId { rank: Rank.all[each(0..4)] }
  court = Puzzle(id.rank, id.number).answer.court

  // This tags every courtier, and the largest court has the longest names.
  var stranded = Position(court)
  for cell in court.courtiers() {
    for way in Direction.all { stranded.apply(cell, :cross(way)) }
  }

  tab = open_with_marks(id, each(stranded, scribbled(court, 1)))
  things = tab.bounding_boxes(css(".arrow, .cross, .shield, .tally"))
  for tag in tab.bounding_boxes(css(".name-tag")) {
    expect things.filter(thing => thing.overlaps(tag)) == []
  }
}

// All the words on the floor, and how many shapes there are.
fn floor_of(tab: BrowserTab) -> (List<Text>, Int) {
  (tab.texts(css("#board text")), tab.count(css("#board *")))
}

test "the cursor shows all that the pointer does, on every cell" {
  set_time_limit(120s)
  id = CourtId { rank: :manor }
  position = scribbled(Puzzle(id.rank, id.number).answer.court, 1)
  grid = position.court.grid
  (mouse, keyboard) = (open_with_marks(id, position), open_with_marks(id, position))

  var cell = 0
  for next in [1, 2, 3, 7, 6, 5, 9, 10, 11, 15, 14, 13, 12, 8, 4, 0] {
    way = grid.direction_to(cell, next) else panic("a gap in the tour")
    keyboard.press_in(css("#board"), way.name)
    point(mouse, next)
    expect floor_of(keyboard) == floor_of(mouse)
    cell = next
  }
}

test "pointing at someone names them and outlines their following" {
  tab = open_tab("/")
  drag(tab, [2, 0, 8])
  point(tab, 0)
  expect cells_with(tab, ".outline @") == [0, 1, 2] and tab.count(css(".outline path")) == 8
  expect tab.texts(css(".name-tag")) == ["Odo"]
  drag(tab, [7, 6])
  point(tab, 12)
  expect tab.texts(css(".name-tag")) == ["Wat", "Giles"]
}

test "the keyboard's cursor names someone and outlines their following" {
  tab = open_tab("/")
  tab.focus(css("#board"))
  for key in ["shift+right", "right"] { tab.press(key) }
  expect tab.texts(css(".outline .name-tag")) == ["Maud"]
  expect cells_with(tab, ".outline @") == [0, 1]
  tab.focus("Hint")
  expect tab.count(css(".outline")) == 0
}
