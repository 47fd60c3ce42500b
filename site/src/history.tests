// How far back Undo reaches. That each kind of move is one step is tested with that move.
import test_tabs { css, open_tab }
import ./playing { arrows }

with test_tabs

test "Undo keeps 1,000 steps" {
  set_time_limit(240s)
  tab = open_tab("/")
  tab.focus(css("#board"))
  for _ in 0..1001 { tab.press("shift+down") }
  expect arrows(tab) == "0v"
  for _ in 0..999 { tab.press("ctrl+z") }
  expect arrows(tab) == "" and tab.is_enabled("Undo")
  tab.press("ctrl+z")
  expect arrows(tab) == "0v" and tab.is_disabled("Undo")
}
