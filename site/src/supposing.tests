// The cells of the first court are drawn at the top of playing.tests.
import test_tabs { BrowserTab, css, open_tab }
import ./playing {
  arrows, ask_for_hint, begin_drag, cells_with, click_beside, cross_out, crosses, drag, no_premise,
  premise, start_over, supposed_arrows,
}

with test_tabs

fn throne(tab: BrowserTab, rival: Str) -> Text { tab.texts(css(".plaques .{rival} .count"))[0] }

test "a supposition is taken back, brought back by Undo, and kept" {
  tab = open_tab("/")
  drag(tab, [4, 8])
  tab.click("Suppose")
  expect premise(tab) == no_premise and tab.is_disabled("Suppose")
  drag(tab, [12, 13])
  drag(tab, [14, 13])
  expect premise(tab) == "Supposing that Wat backs the Queen." and throne(tab, "queen") == "2 of 6"
  expect supposed_arrows(tab) == "12> 14<" and tab.count(css(".frame.supposing")) == 1
  tab.click("Take back")
  expect arrows(tab) == "4v" and throne(tab, "queen") == "0 of 6" and premise(tab) is none
  tab.click("Undo")
  expect arrows(tab) == "4v 12> 14<" and premise(tab) == "Supposing that Wat backs the Queen."
  expect supposed_arrows(tab) == "12> 14<"
  tab.click("Keep")
  expect tab.count(css(".supposed, .supposing")) == 0
  expect arrows(tab) == "4v 12> 14<" and premise(tab) is none and tab.is_enabled("Suppose")
}

test "firm marks that were replaced come back, after a reload, another court and another tab" {
  set_time_limit(120s)
  first = open_tab("/")
  drag(first, [0, 4, 8])
  cross_out(first, [1, 2])
  first.click("Suppose")
  drag(first, [1, 2])
  drag(first, [0, 1])
  click_beside(first, 4, dy: 0.4)
  expect arrows(first) == "0> 1>" and crosses(first) == "" and throne(first, "duke") == "0 of 5"
  first.reload()
  first.click("Next court")
  expect premise(first) is none
  first.click("Previous court")
  expect premise(first) == "Supposing that Maud backs Piers."
  second = open_tab("/")
  second.click("Take back")
  for tab in [first, second] {
    expect arrows(tab) == "0v 4v" and crosses(tab) == "1>" and throne(tab, "duke") == "2 of 5"
    expect premise(tab) is none and tab.count(css(".supposed")) == 0
  }
}

test "Rule out needs a premise, and crosses out the latest one, even if it's right" {
  tab = open_tab("/")
  tab.click("Suppose")
  tab.reload()
  cross_out(tab, [11, 10])
  tab.press("r")
  expect premise(tab) == no_premise and tab.is_disabled("Rule out") and crosses(tab) == "11<"
  drag(tab, [2, 3, 7])
  expect premise(tab) == "Supposing that Piers backs Edith."
  drag(tab, [2, 1])
  expect premise(tab) == "Supposing that Piers backs Maud."
  tab.click("Rule out")
  expect arrows(tab) == "" and crosses(tab) == "2<" and premise(tab) is none
  expect tab.is_visible("Who backs whom?")
  tab.click("Hint")
  expect tab.is_visible("Don't rule out Piers backing Maud. That cross is a mistake.")
}

// Joan's arrow is the premise, and is wrong. So is Maud's, which comes first on the floor.
fn suppose_a_circle(tab: BrowserTab) {
  tab.click("Suppose")
  drag(tab, [11, 10])
  drag(tab, [1, 2])
  begin_drag(tab, [2, 1])
  expect cells_with(tab, ".seat.circling@") == [1, 2]
  tab.pointer_up()
}

test "a hint names a firm mistake first, and takes the supposition back to rub it out" {
  tab = open_tab("/")
  drag(tab, [12, 13])
  suppose_a_circle(tab)
  expect ask_for_hint(tab)
    == "Wat doesn't back the Queen. That firm arrow is a mistake from before the supposition."
  tab.click("Take back and rub it out")
  expect arrows(tab) == "" and crosses(tab) == "" and premise(tab) is none
  tab.click("Undo")
  expect arrows(tab) == "1> 2< 11< 12>" and premise(tab) == "Supposing that Joan backs the Bishop."
}

test "a hint names a wrong premise before other supposed marks, and rules it out" {
  tab = open_tab("/")
  suppose_a_circle(tab)
  expect ask_for_hint(tab) == "Joan doesn't back the Bishop. Your premise is a mistake."
  tab.click("Rule it out")
  expect arrows(tab) == "" and crosses(tab) == "11<" and premise(tab) is none
  expect tab.count(css(".supposed")) == 0
}

test "a hint's step is supposed, and rubbing out a supposed mistake leaves the supposition open" {
  set_time_limit(120s)
  tab = open_tab("/")
  tab.click("Suppose")
  drag(tab, [8, 4, 0])
  expect premise(tab) == "Supposing that Hugh backs the Duke."
    and ask_for_hint(tab) == "Maud must back Odo."
  tab.click("Draw the arrow")
  drag(tab, [12, 13])
  expect ask_for_hint(tab) == "Wat doesn't back the Queen. That supposed arrow is a mistake."
  tab.click("Rub it out")
  expect arrows(tab) == "0v 1< 4v" and supposed_arrows(tab) == "0v 1< 4v"
  start_over(tab)
  expect arrows(tab) == "" and premise(tab) is none
  tab.click("Undo")
  expect supposed_arrows(tab) == "0v 1< 4v"
    and premise(tab) == "Supposing that Hugh backs the Duke."
}

test "keys open and end a supposition, each as one step, and Escape doesn't" {
  (key, arrows_left, crosses_left) = each(("k", "0>", ""), ("t", "", ""), ("r", "", "0>"))
  tab = open_tab("/")
  tab.press(key)
  expect tab.is_disabled("Undo")
  tab.press("s")
  tab.press_in(css("#board"), "shift+right")
  for other in ["escape", "s"] { tab.press(other) }
  tab.press(key)
  expect (arrows(tab), crosses(tab)) == (arrows_left, crosses_left) and premise(tab) is none

  for sentence in ["Supposing that Odo backs Maud.", no_premise] {
    tab.press("ctrl+z")
    expect premise(tab) == sentence
  }

  tab.press("ctrl+z")
  expect premise(tab) is none and tab.is_disabled("Undo")
  for _ in 0..2 { tab.press("ctrl+shift+z") }
  expect premise(tab) == "Supposing that Odo backs Maud."
}

test "an ending in the middle of a drag goes by the board as shown, and ends the drag" {
  (key, arrows_left, crosses_left) = each(("k", "1< 2<", ""), ("t", "", ""), ("r", "", "2<"))
  tab = open_tab("/")
  tab.click("Suppose")
  begin_drag(tab, [2, 0])
  expect premise(tab) == "Supposing that Piers backs Maud."
  tab.press(key)
  tab.pointer_up()
  expect (arrows(tab), crosses(tab)) == (arrows_left, crosses_left) and premise(tab) is none
}
