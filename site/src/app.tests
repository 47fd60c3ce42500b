import test_tabs { css, open_tab }
import ./playing { ask_for_hint, drag }

with test_tabs

test "the first court shows everyone, and the numbers that they wear" {
  tab = open_tab("/")
  expect tab.count(css(".seat")) == 16
  expect tab.texts(css(".shield")) == ["2", "3", "0", "0", "5", "1", "2", "6", "4"]
}

test "the first moves go as README.md says" {
  tab = open_tab("/")
  duke = css(".plaques .duke :is(.count, .promise span)")
  drag(tab, [4, 8])
  expect tab.texts(duke) == ["1 of 5", "3 more promised"]
  expect ask_for_hint(tab) == "Odo must back Hugh."
  expect tab.texts(css(".objection")) == [
    "Why not Maud? Hugh needs 3 followers and has no room to grow elsewhere. That would leave only the starred courtier.",
  ]
  tab.click("Draw the arrow")
  expect tab.texts(duke) == ["2 of 5", "2 more promised"]
}

test "clicking at random breaks nothing" {
  set_time_limit(120s)
  tab = open_tab("/")
  tab.run_random_steps(60)
  expect tab.count(css(".tower")) == 3
}
