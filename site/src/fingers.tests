// Tests that only a finger by itself draws. The zoom is in test/pinching.mjs.
import test_tabs { BrowserTab, css }
import ./playing {
  arrows, ask_for_hint, follow_hint, follow_hints, open_on_phone, open_page, put_finger,
  slide_finger,
}

with test_tabs

test "a pinch on the board changes no arrow, and is no step for Undo" {
  set_time_limit(120s)
  tab = open_on_phone("empire-3")
  follow_hints(tab, 22)
  earlier = arrows(tab)
  follow_hint(tab)
  before = arrows(tab)
  expect tab.name_of(css("#seat-24")).starts_with("Odo") and before.contains("24>")

  put_finger(tab, 25)
  put_finger(tab, 24, finger: 2)
  slide_finger(tab, 26)
  slide_finger(tab, 23, finger: 2)
  tab.finger_up()
  tab.finger_up(finger: 2)
  expect arrows(tab) == before
  tab.click("Undo")
  expect arrows(tab) == earlier
}

test "a drag doesn't go on once a second finger has come and gone" {
  tab = open_on_phone("manor-1")
  put_finger(tab, 2)
  slide_finger(tab, 1)
  expect arrows(tab) == "2<"
  put_finger(tab, 11, finger: 2)
  expect arrows(tab) == ""
  tab.finger_up(finger: 2)
  slide_finger(tab, 0)
  tab.finger_up()
  expect arrows(tab) == "" and tab.is_disabled("Undo")
}

// Where a finger comes down. On the board it's beside a courtier, so a tap there would draw.
type Landing = on_board | on_hall

fn land(tab: BrowserTab, finger: Int, landing: Landing) {
  match landing {
    :on_board => put_finger(tab, finger - 1, dy: 0.35, finger: finger)
    :on_hall => tab.finger_down(css(".hall"), F64(finger) * 100.0 - 50.0, 20.0, finger: finger)
  }
}

// Odo's arrow is under the first finger, which could rub it out, and the others could draw.
test "once two fingers are down, nothing is drawn or rubbed out until all have lifted" {
  set_time_limit(240s)
  tab = open_on_phone("manor-1")
  tab.resize(1280, 800)
  tab.press_in(css("#board"), "shift+down")
  (first, second) = (Landing.all[each(0..2)], Landing.all[each(0..2)])
  for has_dragged in [false, true] {
    for (leaver, stayer) in [(1, 2), (2, 1)] {
      for goes_on in [false, true] {
        land(tab, 1, first)
        if has_dragged and first == :on_board { slide_finger(tab, 8) }
        land(tab, 2, second)
        expect arrows(tab) == "0v"
        tab.finger_up(finger: leaver)
        if goes_on {
          land(tab, 3, :on_board)
          slide_finger(tab, 6, finger: 3)
          tab.finger_up(finger: 3)
          slide_finger(tab, 5, finger: stayer)
        }

        tab.finger_up(finger: stayer)
        expect arrows(tab) == "0v"
      }
    }
  }

  // Then a finger draws again, and Undo has just those two steps.
  land(tab, 2, :on_board)
  tab.finger_up(finger: 2)
  expect arrows(tab) == "0v 1v"
  for _ in 0..2 { tab.click("Undo") }
  expect arrows(tab) == "" and tab.is_disabled("Undo")
}

test "a second finger abandons the first one's drag, and begins none of its own" {
  tab = open_page("/", has_touch: true)
  put_finger(tab, 0)
  slide_finger(tab, 4)
  expect arrows(tab) == "0v"
  put_finger(tab, 3, finger: 2)
  slide_finger(tab, 8)
  tab.finger_up()
  slide_finger(tab, 7, finger: 2)
  tab.finger_up(finger: 2)
  expect arrows(tab) == "" and tab.is_disabled("Undo")
}

test "a second finger brings back the hint that a drag sent away, but Escape doesn't" {
  tab = open_on_phone("manor-1")
  headline = ask_for_hint(tab)
  expect headline == "Hugh must back the Duke."
  put_finger(tab, 2)
  slide_finger(tab, 1)
  expect arrows(tab) == "2<" and not tab.is_visible(headline)
  uses_finger = each(true, false)
  if uses_finger {
    tab.finger_down(css("h1"), 20.0, 10.0, finger: 2)
    tab.finger_up(finger: 2)
  } else {
    tab.press("escape")
  }

  tab.finger_up()
  expect arrows(tab) == "" and tab.is_disabled("Undo") and tab.is_visible(headline) == uses_finger
}

test "an interrupted touch leaves no marks" {
  tab = open_page("/", has_touch: true)
  put_finger(tab, 0)
  slide_finger(tab, 4)
  expect arrows(tab) == "0v"
  tab.cancel_touch()
  expect arrows(tab) == "" and tab.is_disabled("Undo")
}
