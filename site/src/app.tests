import test_tabs { css, open_tab }
import ./playing { arrows, begin_drag, cells_with, crosses, solve_first_court }

with test_tabs

test "the first court shows everyone, and the numbers that they wear" {
  tab = open_tab("/")
  expect tab.count(css(".seat")) == 16
  expect tab.texts(css(".shield")) == ["2", "3", "0", "0", "5", "1", "2", "6", "4"]
}

test "the keyboard can draw, cross out, clear and undo" {
  tab = open_tab("/")
  tab.focus(css("#board"))
  for key in ["up", "shift+up", "shift+down", "right", "shift+left", "x", "shift+down"] {
    tab.press(key)
  }

  expect arrows(tab) == "0v 1<" and crosses(tab) == "1v"
  tab.press("backspace")
  expect arrows(tab) == "0v" and crosses(tab) == ""
  tab.press("ctrl+z")
  expect arrows(tab) == "0v 1<" and crosses(tab) == "1v"
  tab.press("h")
  expect tab.is_visible("Draw the arrow")
}

test "every arrow key moves and draws its own way" {
  tab = open_tab("/")
  tab.focus(css("#board"))
  for key in ["right", "right", "down", "down", "down", "left", "up", "x"] { tab.press(key) }
  for key in ["up", "right", "down", "left"] {
    tab.press("shift+{key}")
    expect tab.name_of(css("#seat-9")).ends_with(" Not {key}.")
    tab.press("shift+{key}")
    expect crosses(tab) == ""
  }
}

test "the keyboard's cursor names someone and outlines their following" {
  tab = open_tab("/")
  tab.focus(css("#board"))
  for key in ["shift+right", "right"] { tab.press(key) }
  expect tab.texts(css(".outline .name-tag")) == ["Maud"]
  expect cells_with(tab, ".outline @") == [0, 1]
  tab.focus("Hint")
  expect tab.count(css(".outline")) == 0
}

test "keys redo, dismiss a hint and open the help" {
  tab = open_tab("/")
  tab.press_in(css("#board"), "shift+down")
  tab.press("ctrl+z")
  expect arrows(tab) == ""
  tab.press("ctrl+shift+z")
  expect arrows(tab) == "0v" and tab.is_disabled("Redo")
  tab.press("h")
  expect tab.is_visible("Dismiss")
  tab.press("escape")
  expect not tab.is_visible("Dismiss")
  tab.press("?")
  expect tab.is_visible("To court!")
}

test "a stray key doesn't spoil a solved court" {
  tab = open_tab("/")
  solve_first_court(tab)
  for key in ["backspace", "shift+left"] { tab.press_in(css("#board"), key) }
  expect tab.is_visible("The court is settled!")
}

test "a drag doesn't spoil a court that Redo solves meanwhile" {
  tab = open_tab("/")
  solve_first_court(tab)
  answer = arrows(tab)
  tab.click("Undo")
  begin_drag(tab, [0, 1])
  tab.press("ctrl+shift+z")
  expect tab.is_visible("The court is settled!") and arrows(tab) == answer
  tab.pointer_up()
  expect tab.is_visible("The court is settled!") and arrows(tab) == answer
}

test "Escape abandons a drag" {
  tab = open_tab("/")
  begin_drag(tab, [2, 0])
  expect arrows(tab) == "1< 2<"
  tab.press("escape")
  tab.pointer_up()
  expect arrows(tab) == "" and tab.is_disabled("Undo")
}

test "the help opens and closes" {
  tab = open_tab("/")
  tab.click("How to play")
  tab.click("To court!")
  expect tab.count(css("dialog")) == 0
}

test "the largest court fits a phone" {
  set_time_limit(120s)
  tab = open_tab("/?court=empire-100")
  tab.resize(360, 740)
  tab.click("Hint")
  expect not tab.overflows_horizontally(css("html"))
}

test "clicking at random breaks nothing" {
  set_time_limit(120s)
  tab = open_tab("/")
  tab.run_random_steps(60)
  expect tab.count(css(".tower")) == 3
}
