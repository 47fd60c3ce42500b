import test_tabs { css, open_tab }
import ./playing {
  arrows, begin_drag, crowns, drag, follow_hint, follow_hints, save_key, solve_first_court,
  start_over,
}

with test_tabs

test "each court keeps its own marks, and Undo doesn't reach into another" {
  tab = open_tab("/")
  follow_hint(tab)
  tab.click("Castle")
  tab.click("Next court")
  expect tab.count(css(".seat")) == 25 and arrows(tab) == "" and tab.is_disabled("Undo")
  tab.visit("/")
  expect tab.address() == "/?court=castle-2"
  tab.click("Manor")
  expect arrows(tab) == "4v" and tab.is_disabled("Previous court")
  tab.click("Castle")
  expect tab.is_visible("No. 2")
  expect tab.texts(css("header [aria-pressed=true]")) == ["Castle"]
}

test "a solved court is remembered and counted once, and leads on to the next" {
  tab = open_tab("/")
  solve_first_court(tab)
  tab.click("Undo")
  expect crowns(tab) == ["1 solved"]
  tab.click("Redo")
  tab.reload()
  expect crowns(tab) == ["1 solved"]
  tab.click("On to Manor 2")
  expect tab.is_visible("No. 2") and arrows(tab) == ""
}

test "a link opens its court, and a bad one opens the first" {
  expect open_tab("/?court=palace-12").count(css(".seat")) == 36
  for slug in ["palace-0", "hovel-1", "palace", "manor-99999999999999999999"] {
    expect open_tab("/?court={slug}").address() == "/?court=manor-1"
  }
}

test "a link becomes the player's place only once they make a mark" {
  tab = open_tab("/")
  tab.click("Next court")
  tab.visit("/?court=manor-12")
  makes_mark = each(false, true)
  if makes_mark { follow_hint(tab) }
  tab.visit("/")
  expect tab.is_visible(if makes_mark { "No. 12" } else { "No. 2" })
}

test "two tabs share their marks, and one can't undo over the other's" {
  first = open_tab("/")
  second = open_tab("/")
  follow_hint(first)
  follow_hint(second)
  expect arrows(first) == "0v 4v" and first.is_disabled("Undo")
}

test "a drag in one tab keeps a mark that another makes meanwhile" {
  first = open_tab("/")
  second = open_tab("/")
  begin_drag(first, [3, 11])
  follow_hint(second)
  first.pointer_up()
  expect arrows(first) == "3v 4v 7v" and arrows(second) == "3v 4v 7v"
}

test "a drag in one tab doesn't spoil a court that another solves meanwhile" {
  first = open_tab("/")
  second = open_tab("/")
  begin_drag(first, [0, 1])
  solve_first_court(second)
  expect arrows(first) == arrows(second)
  first.pointer_up()
  expect first.is_visible("The court is settled!") and second.is_visible("The court is settled!")
}

test "tabs on different courts don't lose each other's marks" {
  manor = open_tab("/?court=manor-1")
  castle = open_tab("/?court=castle-1")
  for tab in [manor, castle, manor, castle] { follow_hint(tab) }
  for tab in [manor, castle] {
    tab.reload()
    expect tab.count(css(".marks .arrow")) == 2
  }
}

test "Start over can be undone after another tab has moved on to a different court" {
  manor = open_tab("/?court=manor-1")
  castle = open_tab("/?court=castle-1")
  follow_hint(manor)
  start_over(manor)
  castle.click("Next court")
  manor.press("ctrl+z")
  expect arrows(manor) == "4v"
}

test "a tab that has missed another's save doesn't unsolve the court" {
  tab = open_tab("/")
  tab.store(:local, save_key, `{"solved":[{"rank":"manor","number":1}]}`, is_heard: false)
  if each(true, false) { drag(tab, [0, 1]) } else { follow_hint(tab) }
  tab.reload()
  expect crowns(tab) == ["1 solved"] and tab.is_visible("The court is settled!")
}

test "a court can be played though nothing can be saved" {
  tab = open_tab("/")
  tab.set_storage_full(true)
  follow_hints(tab, 2)
  expect arrows(tab) == "0v 4v"
}

test "saved marks that break the rules are left out" {
  tab = open_tab("/")
  tab.store(:local, save_key, `{"begun":{"manor-1":[{"arrow":"up"},{"arrow":"left"}]}}`)
  tab.reload()
  expect arrows(tab) == "1<"
}
