import test_tabs { BrowserTab, css, open_tab }

with test_tabs

fn expect_on_first_screen(tab: BrowserTab, width: Int, height: Int) {
  tab.resize(width, height)
  boxes = tab.bounding_boxes(css(".frame, .toolbar button"))
  expect boxes.size == 7
  expect boxes.all(box => 0.0 <= box.x and box.x + box.width <= F64(width))
  expect boxes.all(box => 0.0 <= box.y and box.y + box.height <= F64(height))
}

test "a phone on its side shows the whole board and its tools" {
  (court, width, height) =
    each(("castle-2", 800, 380), ("empire-3", 844, 390), ("empire-3", 640, 360))
  tab = open_tab("/?court={court}")
  expect_on_first_screen(tab, width, height)
  expect tab.bounding_box(css(".frame")).height > F64(height) * 0.9
}
