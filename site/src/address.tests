// Links to courts, and when one becomes the player's place.
import test_tabs { css, open_tab }
import ./playing { arrows, cells_with, follow_hint, no_premise, premise }

with test_tabs

test "a link opens its court, and a bad one opens the first" {
  expect open_tab("/?court=palace-12").count(css(".seat")) == 36
  for slug in ["palace-0", "hovel-1", "palace", "manor-99999999999999999999"] {
    expect open_tab("/?court={slug}").address() == "/?court=manor-1"
  }
}

test "a link becomes the player's place only once they make a mark" {
  tab = open_tab("/")
  tab.click("Next court")
  tab.visit("/?court=manor-12")
  makes_mark = each(false, true)
  if makes_mark { follow_hint(tab) }
  tab.visit("/")
  expect tab.is_visible(if makes_mark { "No. 12" } else { "No. 2" })
}

test "a linked court's size goes back to the player's place, unless they've made a mark there" {
  tab = open_tab("/")
  tab.click("Next court")
  tab.visit("/?court=manor-12")
  makes_mark = each(false, true)
  if makes_mark { follow_hint(tab) }
  tab.click("Manor")
  expect tab.is_visible(if makes_mark { "No. 12" } else { "No. 2" })
  if makes_mark {
    [nell] = cells_with(tab, ".seat@[aria-label^='Nell ']") else panic("not one Nell")
    expect arrows(tab) == "{nell}^"
    tab.click("Undo")
    expect arrows(tab) == ""
  }
}

test "supposing makes a linked court the player's place" {
  tab = open_tab("/?court=manor-12")
  tab.click("Suppose")
  tab.visit("/")
  expect tab.is_visible("No. 12") and premise(tab) == no_premise
}
