// Start over, and the question that it asks first.
import test_tabs { css, open_tab }
import ./playing { arrows, drag, follow_hint, no_premise, premise, save_key, start_over }

with test_tabs

test "Start over asks first, and agreeing is one step to undo" {
  tab = open_tab("/")
  drag(tab, [2, 0, 8])
  tab.click("Start over")
  expect arrows(tab) == "0v 1< 2< 4v"
  expect tab.has_text(css("dialog"), "Start Manor No. 1 over?") and tab.is_focused("Cancel")
  tab.press("escape")
  tab.reload()
  expect arrows(tab) == "0v 1< 2< 4v"
  tab.click("Start over")
  tab.click("Clear the board")
  expect arrows(tab) == ""
  tab.click("Undo")
  expect arrows(tab) == "0v 1< 2< 4v" and tab.is_disabled("Undo")
}

test "the question says what will be cleared, and for how long Undo can bring it back" {
  tab = open_tab("/")
  drag(tab, [4, 8])
  supposes = each(false, true)
  if supposes { tab.click("Suppose") }
  tab.click("Start over")
  cleared = if supposes { "the supposition and every mark" } else { "every mark" }
  expect tab.is_visible("Start Manor No. 1 over?")
  expect tab.is_visible(
    "This clears {cleared}. Undo can bring them back until you reload or open another court."
  )
}

test "declining to start over changes nothing, and keys don't reach the court meanwhile" {
  tab = open_tab("/?court=castle-2")
  follow_hint(tab)
  tab.click("Hint")
  (screen, saved) = (tab.screen(), tab.stored(:local, save_key))
  tab.click("Start over")
  expect tab.has_text(css("dialog"), "Start Castle No. 2 over?")
  tab.press("ctrl+z")
  tab.press(each("escape", "enter"))
  expect tab.screen() == screen and tab.stored(:local, save_key) == saved
  expect tab.is_focused("Start over")
}

test "Start over clears a supposition, even on a blank board" {
  tab = open_tab("/")
  tab.click("Suppose")
  start_over(tab)
  expect premise(tab) is none and tab.is_disabled("Start over")
  tab.click("Undo")
  expect premise(tab) == no_premise
}
