import test_tabs { BoundingBox, BrowserTab, css, open_tab }
import ./playing { click_beside, crosses, drag, open_with_marks, point, saved_progress }
import ./progress { CourtId }
import ./puzzles { Puzzle }
import ./sketches { scribbled }

with test_tabs

const id = CourtId { rank: :manor }
const answer = Puzzle(id.rank, id.number).answer

// Every arrow and cross that has been saved, with its cell and its side.
fn saved_marks(tab: BrowserTab) -> List<(Int, Direction, Text)> {
  progress = saved_progress(tab) else panic("no save")
  var found = List<(Int, Direction, Text)>()
  for cell, mark in progress.restore(id, answer).position.marks {
    if mark.arrow is some(way) { found.push((cell, way, "arrow")) }
    for way in mark.crossed { found.push((cell, way, "cross")) }
  }

  found
}

// The shape, the turn and the place of the one mark that matches.
fn look_of(tab: BrowserTab, selector: Str) -> (Text?, Text?, BoundingBox) {
  mark = css(selector)
  (tab.attribute(mark, "d"), tab.attribute(mark, "transform"), tab.bounding_box(mark))
}

fn expect_true_preview(tab: BrowserTab, cell: Int, way: Direction) {
  point(tab, cell, F64(way.columns) * 0.4, F64(way.rows) * 0.4)
  previews = if tab.count(css(".preview")) > 0 {
    [look_of(tab, ".preview path")].list()
  } else {
    []
  }

  before = saved_marks(tab)
  tab.pointer_down()
  tab.pointer_up()
  made = saved_marks(tab).filter(mark => not before.has(mark))
  expect previews == made.map(((at, side, kind)) => {
    look_of(tab, ".marks[data-cell='{at}'] .{kind}[transform^='rotate({Int(side) * 90})']")
  })
}

test "the preview is just the mark that a click makes, or nothing if it makes none" {
  set_time_limit(120s)
  tab = open_with_marks(id, each(scribbled(answer.court, 1), answer))
  tab.click(each("Arrow", "Cross out"))
  if each(false, true) { tab.key_down("shift") }

  // These take in walls, a throne, and each other's new marks.
  for cell in [4, 5, 8, 9] {
    for way in Direction.all { expect_true_preview(tab, cell, way) }
  }
}

test "the preview follows Shift while the pointer is still, wherever the focus is" {
  tab = open_tab("/")
  if each(false, true) { tab.focus(css("#board")) }
  point(tab, 1, dx: 0.4)
  tab.key_down("shift")
  expect tab.count(css(".preview .cross")) == 1
  tab.key_up("shift")
  expect tab.count(css(".preview .arrow")) == 1
}

test "in a supposition, the preview is hollow unless it would bring a firm mark back" {
  tab = open_tab("/")
  tab.press_in(css("#board"), "shift+down")
  for key in ["s", "backspace"] { tab.press(key) }
  point(tab, 0, dx: 0.4)
  expect tab.count(css(".preview .arrow.supposed")) == 1
  point(tab, 0, dy: 0.4)
  expect tab.count(css(".preview .arrow")) == 1 and tab.count(css(".supposed")) == 0
}

test "with Shift held, the preview shows the other tool's mark" {
  tab = open_tab("/")
  tab.key_down("shift")
  point(tab, 1, dx: 0.4)
  expect tab.count(css(".preview .cross")) == 1 and tab.count(css(".preview .arrow")) == 0
  click_beside(tab, 1, dx: 0.4)
  expect crosses(tab) == "1>"
  tab.click("Cross out")
  point(tab, 1, dx: -0.4)
  expect tab.count(css(".preview .arrow")) == 1 and tab.count(css(".preview .cross")) == 0
}

test "in a circle of two, each arrow lies across both cells, and neither hides the other" {
  tab = open_tab("/")
  drag(tab, [3, 7])
  drag(tab, [7, 3])
  [down, up] = tab.bounding_boxes(css(".marks .arrow")) else panic("not two arrows")
  expect not down.overlaps(up)
  for cell in [3, 7] {
    tile = tab.bounding_box(css("#seat-{cell} .tile"))
    expect down.overlaps(tile) and up.overlaps(tile)
  }
}
