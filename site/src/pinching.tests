// Tests that only a finger by itself draws. The zoom is in test/pinching.mjs.
import test_tabs { BrowserTab, css, open_blank_tab }
import ./playing { arrows, follow_hint }

with test_tabs

fn open_on_phone(court: Str) -> BrowserTab {
  tab = open_blank_tab()
  tab.add_touch_screen()
  tab.resize(390, 800)
  tab.visit("/?court={court}")
  tab
}

test "a pinch on the board changes no arrow, and is no step for Undo" {
  set_time_limit(120s)
  tab = open_on_phone("empire-3")
  for _ in 0..22 { follow_hint(tab) }
  earlier = arrows(tab)
  follow_hint(tab)
  before = arrows(tab)
  expect tab.name_of(css("#seat-24")).starts_with("Odo") and before.contains("24>")

  board = css("#board")
  tab.finger_down(board, 450.0, 350.0)
  tab.finger_down(board, 350.0, 350.0, finger: 2)
  tab.finger_move(board, 550.0, 350.0)
  tab.finger_move(board, 250.0, 350.0, finger: 2)
  tab.finger_up()
  tab.finger_up(finger: 2)
  expect arrows(tab) == before
  tab.click("Undo")
  expect arrows(tab) == earlier
}

test "a drag doesn't go on once a second finger has come and gone" {
  tab = open_on_phone("manor-1")
  board = css("#board")
  tab.finger_down(board, 250.0, 50.0)
  tab.finger_move(board, 150.0, 50.0)
  expect arrows(tab) == "2<"
  tab.finger_down(board, 350.0, 250.0, finger: 2)
  expect arrows(tab) == ""
  tab.finger_up(finger: 2)
  tab.finger_move(board, 50.0, 50.0)
  tab.finger_up()
  expect arrows(tab) == "" and tab.is_disabled("Undo")
}
