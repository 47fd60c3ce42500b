import test_tabs { css, open_tab }

with test_tabs

test "the first court shows everyone, and the numbers that they wear" {
  tab = open_tab("/")
  expect tab.count(css(".seat")) == 16
  expect tab.texts(css(".shield")) == ["2", "3", "0", "0", "5", "1", "2", "6", "4"]
}

test "clicking at random breaks nothing" {
  set_time_limit(120s)
  tab = open_tab("/")
  tab.run_random_steps(60)
  expect tab.count(css(".tower")) == 3
}
