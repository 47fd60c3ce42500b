import test_tabs { BrowserTab, css, open_blank_tab, open_tab }
import ./puzzles { Rank }

with test_tabs

fn expect_on_first_screen(tab: BrowserTab, width: Int, height: Int) {
  tab.resize(width, height)
  boxes = tab.bounding_boxes(css(".frame, .toolbar button"))
  expect boxes.size == 8
  expect boxes.all(box => 0.0 <= box.x and box.x + box.width <= F64(width))
  expect boxes.all(box => 0.0 <= box.y and box.y + box.height <= F64(height))
}

test "a phone on its side shows the whole board and its tools" {
  (court, width, height) =
    each(("castle-2", 800, 380), ("empire-3", 844, 390), ("empire-3", 640, 360))
  tab = open_tab("/?court={court}")
  expect_on_first_screen(tab, width, height)
  expect tab.bounding_box(css(".frame")).height > F64(height) * 0.9
  tab.click("Hint")
  tab.click("Draw the arrow")
  expect tab.bounding_box(css(".frame")).y >= 0.0
}

// Crowns, a long number and a touch screen's large buttons all make the header or the tools wrap.
fn open_crowded() -> BrowserTab {
  solved = Rank.all.flat_map(
    rank => List.filled_by(12, it => "\{\"rank\":\"{rank.name}\",\"number\":{it + 1}}")
  )
  tab = open_blank_tab()
  tab.add_touch_screen()
  tab.store(:local, "progress", "\{\"solved\":[{solved.join(",")}]}")
  tab.visit("/?court=castle-1000000")
  expect tab.texts(css("header small")) == List<Text>.filled(4, "12 solved")
  tab
}

test "a window of any width, down to 360 high, shows the whole board and its tools" {
  set_time_limit(120s)
  tab = if each(false, true) { open_crowded() } else { open_tab("/") }
  tab.click("Hint")

  // Some of these are on either side of a change of layout.
  for height in [360, 450, 560, 561, 680, 800] {
    for width in [360, 511, 512, 640, 768, 769, 900, 1280] {
      expect_on_first_screen(tab, width, height)
      expect not tab.overflows_horizontally(css("html"))
      board = tab.bounding_box(css(".frame"))
      expect (board.width - board.height).abs() < 1.0
      parts = tab.bounding_boxes(css("header, .frame, .toolbar, #counsel, .hall"))
      expect parts.all(part => parts.count(other => other.overlaps(part)) == 1)
    }
  }
}

test "a laptop and an upright phone keep their layouts" {
  tab = open_tab("/?court=castle-2")
  parts = css("header, .frame, .toolbar, #counsel, .hall")
  tab.resize(1280, 800)
  [header, board, tools, counsel, hall] = tab.bounding_boxes(parts) else panic("a part is missing")
  expect (board.x.round(), board.width.round(), hall.x.round()) == (82.0, 656.0, 762.0)
  expect header.y < board.y < tools.y and hall.y == board.y and counsel.y > hall.y

  tab.resize(390, 800)
  column = tab.bounding_boxes(parts)
  expect column.all(box => (box.x.round(), box.width.round()) == (10.0, 371.0))
  expect column == column.sorted_by(box => box.y)
}

test "the notice of an unreadable save is in view, and covers neither the board nor its tools" {
  tab = open_blank_tab()
  tab.add_touch_screen()
  tab.store(:local, "progress", "damaged")
  tab.visit("/")
  for (width, height) in [(1280, 800), (390, 660), (640, 360)] {
    expect_on_first_screen(tab, width, height)
    notice = tab.bounding_box(css(".notice"))
    expect notice.y + notice.height <= F64(height)
    expect not tab.bounding_boxes(css(".frame, .toolbar")).any(it => it.overlaps(notice))
  }
}
