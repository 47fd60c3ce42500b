import test_tabs { css, open_tab }
import ./playing { arrows, follow_hint }

with test_tabs

test "each court keeps its own marks, and Undo doesn't reach into another" {
  tab = open_tab("/")
  follow_hint(tab)
  tab.click("Castle")
  tab.click("Next court")
  expect tab.count(css(".seat")) == 25 and arrows(tab) == "" and tab.is_disabled("Undo")
  tab.visit("/")
  expect tab.address() == "/?court=castle-2"
  tab.click("Manor")
  expect arrows(tab) == "4v" and tab.is_disabled("Previous court")
  tab.click("Castle")
  expect tab.is_visible("No. 2")
  expect tab.texts(css("header [aria-pressed=true]")) == ["Castle"]
}
