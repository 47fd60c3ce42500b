import test_tabs { BrowserTab, css, open_tab, wait }
import ./playing { drag }

with test_tabs

fn top_of(tab: BrowserTab, selector: Str) -> F64 {
  wait(1s)
  tab.bounding_box(css(selector)).y
}

test "the hall counts only the support that reaches a throne" {
  tab = open_tab("/")
  drag(tab, [2, 0])
  drag(tab, [11, 15, 13])
  drag(tab, [9, 10])
  expect tab.texts(css(".plaques .count")) == ["3 of 6", "0 of 5", "1 of 2"]
  expect tab.texts(css(".ledger")) == ["3 + 0 + 1 + 9 unsettled = 13 courtiers"]
  expect Rival.all.map(rival => tab.count(css(".{rival.name} .bearer"))) == [3, 0, 1]
  drag(tab, [7, 6, 10])
  expect tab.texts(css(".bishop .count")) == ["3 of 2 too many"]
}

test "a throne rises to its line as support reaches it, and sinks when the chain is cut" {
  tab = open_tab("/")
  ground = top_of(tab, ".duke .litter")
  drag(tab, [2, 0, 8])
  with_four = top_of(tab, ".duke .litter")
  drag(tab, [12, 8])
  with_five = top_of(tab, ".duke .litter")
  expect with_five < with_four < ground
  expect (with_five - top_of(tab, ".duke .goal")).abs() < 5.0
  drag(tab, [4, 5])
  expect with_four < top_of(tab, ".duke .litter") < ground
  expect top_of(tab, ".queen .litter") == ground
}
