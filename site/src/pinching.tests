// Tests that only a finger by itself draws. The zoom is in test/pinching.mjs.
import test_tabs { BrowserTab, css, open_blank_tab }
import ./playing { arrows, follow_hint }

with test_tabs

fn open_on_phone(court: Str) -> BrowserTab {
  tab = open_blank_tab()
  tab.add_touch_screen()
  tab.resize(390, 800)
  tab.visit("/?court={court}")
  tab
}

test "a pinch on the board changes no arrow, and is no step for Undo" {
  set_time_limit(120s)
  tab = open_on_phone("empire-3")
  for _ in 0..22 { follow_hint(tab) }
  earlier = arrows(tab)
  follow_hint(tab)
  before = arrows(tab)
  expect tab.name_of(css("#seat-24")).starts_with("Odo") and before.contains("24>")

  board = css("#board")
  tab.finger_down(board, 450.0, 350.0)
  tab.finger_down(board, 350.0, 350.0, finger: 2)
  tab.finger_move(board, 550.0, 350.0)
  tab.finger_move(board, 250.0, 350.0, finger: 2)
  tab.finger_up()
  tab.finger_up(finger: 2)
  expect arrows(tab) == before
  tab.click("Undo")
  expect arrows(tab) == earlier
}

test "a drag doesn't go on once a second finger has come and gone" {
  tab = open_on_phone("manor-1")
  board = css("#board")
  tab.finger_down(board, 250.0, 50.0)
  tab.finger_move(board, 150.0, 50.0)
  expect arrows(tab) == "2<"
  tab.finger_down(board, 350.0, 250.0, finger: 2)
  expect arrows(tab) == ""
  tab.finger_up(finger: 2)
  tab.finger_move(board, 50.0, 50.0)
  tab.finger_up()
  expect arrows(tab) == "" and tab.is_disabled("Undo")
}

// Where a finger comes down. On the board it's beside a courtier, so a tap there would draw.
type Landing = on_board | on_hall

fn land(tab: BrowserTab, finger: Int, landing: Landing) {
  match landing {
    :on_board => tab.finger_down(css("#board"), column_of(finger), 85.0, finger: finger)
    :on_hall => tab.finger_down(css(".hall"), column_of(finger), 20.0, finger: finger)
  }
}

fn column_of(finger: Int) -> F64 { F64(finger) * 100.0 - 50.0 }

// Odo's arrow is under the first finger, which could rub it out, and the others could draw.
test "once two fingers are down, nothing is drawn or rubbed out until all have lifted" {
  set_time_limit(240s)
  tab = open_on_phone("manor-1")
  tab.resize(1280, 800)
  tab.press_in(css("#board"), "shift+down")
  (first, second) = (Landing.all[each(0..2)], Landing.all[each(0..2)])
  for has_dragged in [false, true] {
    for (leaver, stayer) in [(1, 2), (2, 1)] {
      for goes_on in [false, true] {
        land(tab, 1, first)
        if has_dragged and first == :on_board { tab.finger_move(css("#board"), 50.0, 250.0) }
        land(tab, 2, second)
        expect arrows(tab) == "0v"
        tab.finger_up(finger: leaver)
        if goes_on {
          land(tab, 3, :on_board)
          tab.finger_move(css("#board"), 250.0, 150.0, finger: 3)
          tab.finger_up(finger: 3)
          tab.finger_move(css("#board"), 150.0, 150.0, finger: stayer)
        }

        tab.finger_up(finger: stayer)
        expect arrows(tab) == "0v"
      }
    }
  }

  // Then a finger draws again, and Undo has just those two steps.
  land(tab, 2, :on_board)
  tab.finger_up(finger: 2)
  expect arrows(tab) == "0v 1v"
  for _ in 0..2 { tab.click("Undo") }
  expect arrows(tab) == "" and tab.is_disabled("Undo")
}
