import test_tabs { css, open_tab }
import ./playing { arrows, cells_with, crosses, drag, solve_first_court }

with test_tabs

test "a hint gives a reason for each other way, and shows the chosen one on the floor" {
  tab = open_tab("/")
  drag(tab, [1, 0, 8])
  drag(tab, [12, 8])
  drag(tab, [5, 9])
  tab.click("Hint")
  expect tab.is_visible("Piers must back Maud.")
  expect tab.texts(css(".objection")) == [
    "Why not Edith? Odo needs 2 followers and has no room to grow elsewhere. That would leave only the starred courtier.",
    "Why not Giles? Nobody backs someone who wears a 0.",
  ]
  expect cells_with(tab, ".star@") == [1]
  expect cells_with(tab, ".veil@") == [4, 5, 6, 7, 8, 9, 10, 11, 12, 13, 14, 15]
  expect tab.texts(css(".name-tag")) == ["Odo", "Maud", "Piers", "Edith"]
  expect tab.count(css(".proposal .cross[transform^='rotate(90)']")) == 1
  expect tab.count(css(".proposal .arrow[transform^='rotate(270)']")) == 1

  tab.click(css(".objection[aria-pressed=false]"))
  expect tab.texts(css(".name-tag")) == ["Maud", "Piers", "Giles"]
  tab.click("Draw the arrow")
  expect arrows(tab) == "0v 1< 2< 4v 5v 12^" and tab.count(css(".veil")) == 0
}

test "a hint rubs out a wrong cross, and goes away when the player moves" {
  tab = open_tab("/")
  tab.click("Cross out")
  drag(tab, [4, 8])
  tab.click("Hint")
  expect tab.is_visible("Don't rule out Hugh backing the Duke. That cross is a mistake.")
  drag(tab, [4, 5])
  expect tab.is_visible("Who backs whom?")
  tab.click("Hint")
  tab.click("Rub it out")
  expect crosses(tab) == "4>"
}

test "troubles are named, and go when they're mended" {
  tab = open_tab("/")
  drag(tab, [2, 3, 7])
  drag(tab, [7, 3])
  expect tab.texts(css(".troubles li"))
    == ["Edith and Isolde are going round in circles, and hold up no throne."]
  drag(tab, [7, 11])
  expect tab.count(css(".troubles")) == 0
}

test "a solved court is proclaimed, and a stray drag doesn't spoil it" {
  tab = open_tab("/")
  solve_first_court(tab)
  drag(tab, [0, 1])
  expect tab.is_visible("The Queen sits highest, held up by 6 courtiers.")
  expect tab.texts(css(".ledger")) == ["6 + 5 + 2 + 0 unsettled = 13 courtiers"]
  expect tab.is_disabled("Hint")
}
