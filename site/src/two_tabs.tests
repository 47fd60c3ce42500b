// What one tab's play does to another's. The files two_tabs_*_model.tests try it at random.
import test_tabs { css, open_tab }
import ./playing {
  arrows, ask_for_hint, begin_drag, crosses, crowns, drag, follow_hint, premise, save_key,
  solve_first_court, start_over,
}

with test_tabs

test "two tabs share their marks, and one can't undo over the other's" {
  first = open_tab("/")
  second = open_tab("/")
  follow_hint(first)
  follow_hint(second)
  expect arrows(first) == "0v 4v" and first.is_disabled("Undo")
}

test "a drag in one tab keeps a mark that another makes meanwhile" {
  first = open_tab("/")
  second = open_tab("/")
  begin_drag(first, [3, 11])
  follow_hint(second)
  first.pointer_up()
  expect arrows(first) == "3v 4v 7v" and arrows(second) == "3v 4v 7v"
}

test "a drag in one tab doesn't spoil a court that another solves meanwhile" {
  first = open_tab("/")
  second = open_tab("/")
  begin_drag(first, [0, 1])
  solve_first_court(second)
  expect arrows(first) == arrows(second)
  first.pointer_up()
  expect first.is_visible("The court is settled!") and second.is_visible("The court is settled!")
}

test "tabs on different courts don't lose each other's marks" {
  manor = open_tab("/?court=manor-1")
  castle = open_tab("/?court=castle-1")
  for tab in [manor, castle, manor, castle] { follow_hint(tab) }
  for tab in [manor, castle] {
    tab.reload()
    expect tab.count(css(".marks .arrow")) == 2
  }
}

test "Start over can be undone after another tab has moved on to a different court" {
  manor = open_tab("/?court=manor-1")
  castle = open_tab("/?court=castle-1")
  follow_hint(manor)
  start_over(manor)
  castle.click("Next court")
  manor.press("ctrl+z")
  expect arrows(manor) == "4v"
}

test "a tab that has missed another's save doesn't unsolve the court" {
  tab = open_tab("/")
  tab.store(:local, save_key, `{"solved":[{"rank":"manor","number":1}]}`, is_heard: false)
  if each(true, false) { drag(tab, [0, 1]) } else { follow_hint(tab) }
  tab.reload()
  expect crowns(tab) == ["1 solved"] and tab.is_visible("The court is settled!")
}

test "a tab that starts over keeps a crown that another has won while it was asking" {
  set_time_limit(120s)
  first = open_tab("/")
  second = open_tab("/")
  follow_hint(first)
  first.click("Start over")
  while second.is_enabled("Hint") { follow_hint(second) }
  first.click("Clear the board")
  for tab in [first, second] { expect arrows(tab) == "" and crowns(tab) == ["1 solved"] }
  first.click("Undo")
  expect second.is_visible("The court is settled!")
}

test "a hint doesn't end a supposition that another tab has changed unheard" {
  tab = open_tab("/")
  tab.click("Suppose")
  tab.press_in(css("#board"), "shift+down")
  newer = tab.stored(:local, save_key)
  tab.press("shift+right")
  expect ask_for_hint(tab) == "Odo doesn't back Maud. Your premise is a mistake."
  tab.store(:local, save_key, newer, is_heard: false)
  tab.click("Rule it out")
  expect premise(tab) == "Supposing that Odo backs Hugh." and crosses(tab) == ""
}
