// Choosing between arrows and crosses. Drags with other buttons are in test/mouse_buttons.mjs.
import test_tabs { css, open_tab }
import ./playing { arrows, click_beside, crosses, drag, point }

with test_tabs

test "crosses are drawn with their own tool, with Shift or with the right button" {
  tab = open_tab("/")
  tab.key_down("shift")
  click_beside(tab, 1, dy: 0.4)
  tab.key_up("shift")
  tab.click("Cross out")
  drag(tab, [7, 6])
  expect crosses(tab) == "1v 7<" and arrows(tab) == ""
  click_beside(tab, 1, dy: 0.4)
  expect crosses(tab) == "7<"
  tab.click("Arrow")
  point(tab, 12, dx: 0.4)
  tab.right_click(css("#board"))
  expect crosses(tab) == "7< 12>" and arrows(tab) == ""
}

test "the chosen tool shows on its button, and in a faint copy of the mark that a click would make" {
  tab = open_tab("/")
  for (tool, mark) in [("Cross out", "cross"), ("Arrow", "arrow")] {
    tab.click(tool)
    expect tab.texts(css(".toolbar [aria-pressed=true]")) == [tool]
    point(tab, 1, dx: 0.4)
    expect tab.count(css(".preview .{mark}[transform^='rotate(90)']")) == 1
    point(tab, 1, dy: -0.4)
    expect tab.count(css(".preview")) == 0
  }
}
