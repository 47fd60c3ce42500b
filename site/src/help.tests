// The sheet that says how to play.
import test_tabs { css, open_tab }

with test_tabs

test "the help opens and closes" {
  tab = open_tab("/")
  tab.click("How to play")
  tab.click("To court!")
  expect tab.count(css("dialog")) == 0
}

test "the help explains supposing, and lists its keys" {
  tab = open_tab("/")
  tab.click("How to play")
  expect tab.has_text(css("dialog"), "To try an idea,")
  tab.click(css("summary"))
  for label in ["Suppose", "Keep", "Take back", "Rule out"] {
    expect tab.texts(css("dialog dt")).has(label)
  }
}
