// A solved court is proclaimed, and no drag or drawing key changes it.
import test_tabs { css, open_tab }
import ./playing { arrows, begin_drag, drag, solve_first_court }

with test_tabs

test "a solved court is proclaimed, and a stray drag doesn't spoil it" {
  tab = open_tab("/")
  solve_first_court(tab)
  drag(tab, [0, 1])
  expect tab.is_visible("The Queen sits highest, held up by 6 courtiers.")
  expect tab.texts(css(".ledger")) == ["6 + 5 + 2 + 0 unsettled = 13 courtiers"]
  expect tab.is_disabled("Hint")
}

test "a stray key doesn't spoil a solved court" {
  tab = open_tab("/")
  solve_first_court(tab)
  for key in ["backspace", "shift+left"] { tab.press_in(css("#board"), key) }
  expect tab.is_visible("The court is settled!")
}

test "a drag doesn't spoil a court that Redo solves meanwhile" {
  tab = open_tab("/")
  solve_first_court(tab)
  answer = arrows(tab)
  tab.click("Undo")
  begin_drag(tab, [0, 1])
  tab.press("ctrl+shift+z")
  expect tab.is_visible("The court is settled!") and arrows(tab) == answer
  tab.pointer_up()
  expect tab.is_visible("The court is settled!") and arrows(tab) == answer
}
