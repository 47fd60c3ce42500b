// Playing with the keyboard. The keys that open and end a supposition are in supposing.tests.
import test_tabs { css, open_tab }
import ./playing { arrows, crosses }

with test_tabs

test "the keyboard can draw, cross out, clear and undo" {
  tab = open_tab("/")
  tab.focus(css("#board"))
  for key in ["up", "shift+up", "shift+down", "right", "shift+left", "x", "shift+down"] {
    tab.press(key)
  }

  expect arrows(tab) == "0v 1<" and crosses(tab) == "1v"
  tab.press("backspace")
  expect arrows(tab) == "0v" and crosses(tab) == ""
  tab.press("ctrl+z")
  expect arrows(tab) == "0v 1<" and crosses(tab) == "1v"
  tab.press("h")
  expect tab.is_visible("Draw the arrow")
}

test "every arrow key moves and draws its own way" {
  tab = open_tab("/")
  tab.focus(css("#board"))
  for key in ["right", "right", "down", "down", "down", "left", "up", "x"] { tab.press(key) }
  for key in ["up", "right", "down", "left"] {
    tab.press("shift+{key}")
    expect tab.name_of(css("#seat-9")).ends_with(" Not {key}.")
    tab.press("shift+{key}")
    expect crosses(tab) == ""
  }
}

test "keys redo, dismiss a hint and open the help" {
  tab = open_tab("/")
  tab.press_in(css("#board"), "shift+down")
  tab.press("ctrl+z")
  expect arrows(tab) == ""
  tab.press("ctrl+shift+z")
  expect arrows(tab) == "0v" and tab.is_disabled("Redo")
  tab.press("h")
  expect tab.is_visible("Dismiss")
  tab.press("escape")
  expect not tab.is_visible("Dismiss")
  tab.press("?")
  expect tab.is_visible("To court!")
}
