import test_tabs { BoundingBox, BrowserTab, css, open_tab }
import ./playing { arrows, crowns, follow_hints, open_page, start_over }
import ./puzzles { Rank }

with test_tabs

fn expect_on_first_screen(tab: BrowserTab, width: Int, height: Int) {
  tab.resize(width, height)
  expect_in_view(tab, ".frame, .toolbar button", 8, width, height)
}

fn expect_in_view(tab: BrowserTab, selector: Str, count: Int, width: Int, height: Int) {
  boxes = tab.bounding_boxes(css(selector))
  expect boxes.size == count
  expect boxes.all(box => 0.0 <= box.x and box.x + box.width <= F64(width))
  expect boxes.all(box => 0.0 <= box.y and box.y + box.height <= F64(height))
}

test "a phone on its side shows the whole board and its tools" {
  (court, width, height) =
    each(("castle-2", 800, 380), ("empire-3", 844, 390), ("empire-3", 640, 360))
  tab = open_tab("/?court={court}")
  expect_on_first_screen(tab, width, height)
  expect tab.bounding_box(css(".frame")).height > F64(height) * 0.9
  tab.click("Hint")
  tab.click("Draw the arrow")
  expect tab.bounding_box(css(".frame")).y >= 0.0
}

// Crowns, a long number and a touch screen's large buttons all make the header or the tools wrap.
fn open_crowded() -> BrowserTab {
  solved = Rank.all.flat_map(
    rank => List.filled_by(12, it => "\{\"rank\":\"{rank.name}\",\"number\":{it + 1}}")
  )
  save = "\{\"solved\":[{solved.join(",")}]}"
  tab = open_page("/?court=castle-1000000", has_touch: true, save: save)
  expect crowns(tab) == List<Text>.filled(4, "12 solved")
  tab
}

test "a window down to 360 high shows the whole board and its tools, if the least board fits" {
  set_time_limit(120s)
  is_crowded = each(false, true)
  tab = if is_crowded { open_crowded() } else { open_tab("/") }
  tab.click("Hint")
  too_small: List<(Int, Int)> = if is_crowded { [(360, 360), (511, 360), (360, 450)] } else { [] }

  // Some of these are on either side of a change of layout.
  for height in [360, 450, 560, 561, 680, 800] {
    for width in [360, 511, 512, 640, 768, 769, 900, 1280] {
      if too_small.has((width, height)) {
        tab.resize(width, height)
        expect tab.bounding_box(css("#board")).width == 180.0
      } else {
        expect_on_first_screen(tab, width, height)
      }

      expect not tab.overflows_horizontally(css("html"))
      board = tab.bounding_box(css(".frame"))
      expect (board.width - board.height).abs() < 1.0
      parts = tab.bounding_boxes(css("header, .frame, .toolbar, #counsel, .hall"))
      expect parts.all(part => parts.count(other => other.overlaps(part)) == 1)
    }
  }
}

const windows = [(1280, 800), (390, 800), (844, 390)]

// The board's box in each of those windows, once it's seen that this many other parts are in view.
fn boards_with(tab: BrowserTab, parts: Str, count: Int) -> List<BoundingBox> {
  var boards = List<BoundingBox>()
  for (width, height) in windows {
    expect_on_first_screen(tab, width, height)
    expect_in_view(tab, parts, count, width, height)
    expect not tab.overflows_horizontally(css("html"))
    boxes = tab.bounding_boxes(css(".frame, .toolbar, {parts}"))
    expect boxes.all(box => boxes.count(other => other.overlaps(box)) == 1)
    boards.push(tab.bounding_box(css(".frame")))
  }

  boards
}

const supposition_parts = "#supposition p, #supposition button"
const hint_parts = "#counsel h2, #counsel .row button"

test "a supposition and a long hint's buttons are on the first screen, and the board stays put" {
  set_time_limit(240s)
  tab = open_page("/?court=empire-3", has_touch: each(false, true))
  boards = boards_with(tab, "h1", 1)
  tab.click("Suppose")
  expect boards_with(tab, supposition_parts, 4) == boards
  follow_hints(tab, 22)
  expect boards_with(tab, supposition_parts, 4) == boards
  tab.click("Hint")
  expect tab.is_visible("Simeon must back the Duke.") and tab.count(css(".objection")) == 2
  expect boards_with(tab, "{supposition_parts}, {hint_parts}", 7) == boards
  tab.click("Take back")
  expect arrows(tab) == "" and boards_with(tab, "h1", 1) == boards
}

test "the longest headline and sentence fit too, under a crowded header" {
  set_time_limit(120s)
  tab = open_crowded()
  tab.visit("/?court=manor-7")
  start_over(tab)
  tab.focus(css("#board"))
  for key in ["down", "right", "right", "x", "shift+right", "s", "x", "shift+down", "h"] {
    tab.press(key)
  }

  expect tab.texts(css("#counsel h2")) == [
    "Don't rule out Winifred backing the Bishop. That firm cross is a mistake from before the supposition.",
  ]
  expect tab.has_text(css("#supposition"), "Supposing that Winifred backs ")
  _ = boards_with(tab, "{supposition_parts}, {hint_parts}", 7)
}

test "a laptop and an upright phone keep their layouts" {
  tab = open_tab("/?court=castle-2")
  parts = css("header, .frame, .toolbar, #counsel, .hall")
  tab.resize(1280, 800)
  [header, board, tools, counsel, hall] = tab.bounding_boxes(parts) else panic("a part is missing")
  expect (board.x.round(), board.width.round(), hall.x.round()) == (82.0, 656.0, 762.0)
  expect header.y < board.y < tools.y and hall.y == board.y and counsel.y > hall.y

  tab.resize(390, 800)
  column = tab.bounding_boxes(parts)
  expect column.all(box => (box.x.round(), box.width.round()) == (10.0, 371.0))
  expect column == column.sorted_by(box => box.y)
}

test "the notice of an unreadable save is in view, and covers neither the board nor its tools" {
  tab = open_page("/", has_touch: true, save: "damaged")
  for (width, height) in [(1280, 800), (390, 660), (640, 360)] {
    expect_on_first_screen(tab, width, height)
    notice = tab.bounding_box(css(".notice"))
    expect notice.y + notice.height <= F64(height)
    expect not tab.bounding_boxes(css(".frame, .toolbar")).any(it => it.overlaps(notice))
  }
}

test "the largest court fits a phone" {
  set_time_limit(120s)
  tab = open_tab("/?court=empire-100")
  tab.resize(360, 740)
  tab.click("Hint")
  expect not tab.overflows_horizontally(css("html"))
}
