// Winning a court's crown, and keeping it.
import test_tabs { css, open_tab }
import ./playing { arrows, crowns, drag, follow_hint, premise, solve_first_court, start_over }

with test_tabs

test "a solved court is remembered and counted once, and leads on to the next" {
  tab = open_tab("/")
  solve_first_court(tab)
  tab.click("Undo")
  expect crowns(tab) == ["1 solved"]
  tab.click("Redo")
  tab.reload()
  expect crowns(tab) == ["1 solved"]
  tab.click("On to Manor 2")
  expect tab.is_visible("No. 2") and arrows(tab) == ""
}

test "a crown stays through Undo, Start over and a replay, and counts once" {
  set_time_limit(120s)
  tab = open_tab("/")
  solve_first_court(tab)
  tab.click("Undo")
  expect crowns(tab) == ["1 solved"]
  start_over(tab)
  tab.reload()
  expect arrows(tab) == "" and crowns(tab) == ["1 solved"]
  drag(tab, [4, 8])
  tab.reload()
  expect arrows(tab) == "4v" and not tab.is_visible("The court is settled!")
  follow_hint(tab)
  expect arrows(tab) == "0v 4v"
  solve_first_court(tab)
  tab.reload()
  expect tab.is_visible("The court is settled!") and crowns(tab) == ["1 solved"]
}

test "solving a court keeps the supposition, and the crown outlasts taking it back" {
  set_time_limit(120s)
  tab = open_tab("/")
  drag(tab, [4, 8])
  tab.click("Suppose")
  solve_first_court(tab)
  tab.press("s")
  expect tab.is_visible("The court is settled!") and premise(tab) is none
  expect tab.count(css(".supposed")) == 0
  expect tab.is_disabled("Suppose") and crowns(tab) == ["1 solved"]
  tab.click("Undo")
  expect arrows(tab) == "0v 1< 2< 4v 5v 6> 9> 12^"
  expect premise(tab) == "Supposing that Piers backs Maud."
  tab.click("Take back")
  tab.reload()
  expect arrows(tab) == "4v" and crowns(tab) == ["1 solved"]
}
