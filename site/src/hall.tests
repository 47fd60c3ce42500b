import test_tabs { BoundingBox, BrowserTab, css, open_tab, wait }
import ./playing { begin_drag, click_beside, drag, open_with_marks }
import ./progress { CourtId }
import ./puzzles { Puzzle }
import ./seats { seats_of }
import ./sketches { funneled }

with test_tabs

fn top_of(tab: BrowserTab, selector: Str) -> F64 {
  wait(1s)
  tab.bounding_box(css(selector)).y
}

test "the hall counts only the support that reaches a throne" {
  tab = open_tab("/")
  drag(tab, [2, 0])
  drag(tab, [11, 15, 13])
  drag(tab, [9, 10])
  expect tab.texts(css(".plaques .count")) == ["3 of 6", "0 of 5", "1 of 2"]
  expect tab.texts(css(".ledger")) == ["3 + 0 + 1 + 4 promised + 5 free = 13 courtiers"]
  expect Rival.all.map(rival => tab.count(css(".{rival.name} .bearer"))) == [3, 0, 1]
  drag(tab, [7, 6, 10])
  expect tab.texts(css(".bishop .count")) == ["3 of 2 too many"]
}

test "a throne rises to its line as support reaches it, and sinks when the chain is cut" {
  tab = open_tab("/")
  ground = top_of(tab, ".duke .litter")
  drag(tab, [2, 0, 8])
  with_four = top_of(tab, ".duke .litter")
  drag(tab, [12, 8])
  with_five = top_of(tab, ".duke .litter")
  expect with_five < with_four < ground
  expect (with_five - top_of(tab, ".duke .goal")).abs() < 5.0
  drag(tab, [4, 5])
  expect with_four < top_of(tab, ".duke .litter") < ground
  expect top_of(tab, ".queen .litter") == ground
}

test "a throne goes on rising past the largest number, and the others stay where they are" {
  tab = open_tab("/")
  drag(tab, [5, 9, 10])
  drag(tab, [2, 3, 15, 13])
  (with_six, bishop) = (top_of(tab, ".queen .litter"), top_of(tab, ".bishop .litter"))
  drag(tab, [1, 2])
  expect tab.texts(css(".plaques .count")) == ["7 of 6 too many", "0 of 5", "2 of 2"]
  expect top_of(tab, ".queen .litter") < with_six - 3.0
  expect top_of(tab, ".bishop .litter") == bishop
}

test "a throne with more support than any number stays in view, and the others at their lines" {
  tab = open_tab("/")
  drag(tab, [5, 9, 10])
  bishop_before = top_of(tab, ".bishop .litter")
  drag(tab, [14, 15, 3, 0, 8])
  drag(tab, [6, 2])
  drag(tab, [12, 8])
  expect tab.texts(css(".plaques .count")) == ["0 of 6 too few", "11 of 5 too many", "2 of 2"]
  expect top_of(tab, ".hall svg") <= top_of(tab, ".duke .throne")
  expect top_of(tab, ".duke .litter") < top_of(tab, ".queen .goal") < top_of(tab, ".duke .goal")

  bishop_after = top_of(tab, ".bishop .litter")
  expect bishop_before == bishop_after
  expect (bishop_after - top_of(tab, ".bishop .goal")).abs() < 5.0
}

test "a throne with all the support that can reach it is in view, and rests on its bearers" {
  tab = open_tab("/")
  drag(tab, [4, 0, 3, 15, 14, 10])
  drag(tab, [6, 5, 9, 10])
  expect tab.texts(css(".bishop .count")) == ["12 of 2 too many"]
  expect top_of(tab, ".hall svg") <= top_of(tab, ".bishop .throne")
  litter = tab.bounding_box(css(".bishop .litter"))
  bearers = tab.bounding_boxes(css(".bishop .bearer"))
  expect bearers[11].overlaps(litter) and bearers.all(bearer => bearer.y >= litter.y)
}

// A bearer has no name, but any five courtiers in a row have different faces.
fn skin_of(tab: BrowserTab, person: Str) -> Text {
  tab.attribute(css("{person} circle[r='12.5']"), "fill") else panic("a face has a color")
}

test "those who stand under a throne are the ones who hold it up, with the humblest lowest" {
  tab = open_tab("/")
  drag(tab, [2, 0, 8])
  wait(1s)
  for place, cell in [2, 1, 0, 4] {
    expect skin_of(tab, ".duke :nth-child({place + 1} of .bearer)") == skin_of(tab, "#seat-{cell}")
  }

  bearers = tab.bounding_boxes(css(".duke .bearer"))
  expect bearers.size == 4 and bearers[0].y > bearers[1].y > bearers[2].y > bearers[3].y
  expect bearers[3].overlaps(tab.bounding_box(css(".duke .litter")))
}

test "a throne rises in the middle of a drag, as its plaque does" {
  tab = open_tab("/")
  ground = top_of(tab, ".duke .litter")
  begin_drag(tab, [0, 4, 8])
  expect tab.texts(css(".duke .count")) == ["2 of 5"]
  while_held = top_of(tab, ".duke .litter")
  tab.pointer_up()
  expect while_held < ground and while_held == top_of(tab, ".duke .litter")
}

// All that the hall says, and where everything in it stands.
fn hall_of(tab: BrowserTab) -> (List<Text>, Int, List<BoundingBox>) {
  wait(1s)
  (tab.texts(css(".hall")), tab.count(css(".met.tower")), tab.bounding_boxes(css(".hall svg *")))
}

test "letting go of a drag changes nothing in the hall" {
  set_time_limit(120s)
  tab = open_tab("/")

  // These raise each throne, meet a number, pass it, move support across and cut it off.
  for cells in [[5, 9, 10], [7, 6, 10], [13, 14, 15], [8, 4, 0], [0, 1, 5], [14, 15, 11]] {
    before = hall_of(tab)
    begin_drag(tab, cells)
    while_held = hall_of(tab)
    tab.pointer_up()
    expect while_held != before and while_held == hall_of(tab)
  }
}

// How far each throne is above the floor, in the units of the drawing.
fn heights_in(tab: BrowserTab) -> List<F64> {
  wait(1s)
  unit = tab.bounding_box(css(".hall svg")).height / 300.0
  ground = tab.bounding_box(css(".ground")).y
  tab.bounding_boxes(css(".litter")).map(box => ((ground - box.y - box.height) / unit).round())
}

test "in a large court, a supporter past the largest number still raises a throne by 3" {
  id = CourtId { rank: :empire, number: 3 }
  var position = Puzzle(id.rank, id.number).answer
  for seat in seats_of(position) {
    if seat.allegiance != :duke { position.apply(seat.cell, :clear) }
  }

  tab = open_with_marks(id, position)
  expect tab.texts(css(".duke .count")) == ["20 of 20"]
  before = heights_in(tab)

  // This is the courtier on the Duke's right.
  click_beside(tab, position.court.throne(:duke) + 1, dx: -0.4)
  expect tab.texts(css(".duke .count")) == ["21 of 20 too many"]
  after = heights_in(tab)
  expect after[1] >= before[1] + 3.0 and (after[0], after[2]) == (before[0], before[2])
}

test "courts with height to spare keep their lines" {
  for (slug, lines) in [("manor-1", [175, 148, 67]), ("castle-2", [92, 170, 105])] {
    tab = open_tab("/?court={slug}")
    for rival in Rival.all {
      expect tab.attribute(css(".{rival.name} .goal"), "d") == "M-56 {-lines[Int(rival)] - 3}H56"
    }
  }
}

test "a throne that the whole of a large court holds up is in view" {
  set_time_limit(120s)
  id = CourtId { rank: :empire, number: 3 }
  court = Puzzle(id.rank, id.number).answer.court
  rival = Rival.all[each(0..3)]
  tab = open_with_marks(id, funneled(court, court.throne(rival), :up))
  expect tab.count(css(".{rival.name} .bearer")) == 46
  expect top_of(tab, ".hall svg") <= top_of(tab, ".{rival.name} .throne")
}
