// Tests that a player's work is safe from slips.
import json
import test_tabs { css, open_blank_tab, open_tab, wait }
import ./playing {
  arrows, crowns, drag, follow_hint, follow_hints, open_page, save_key, solve_first_court,
  start_over,
}
import ./progress { Progress }

with test_tabs

test "Start over asks first, and agreeing is one step to undo" {
  tab = open_tab("/")
  drag(tab, [2, 0, 8])
  tab.click("Start over")
  expect arrows(tab) == "0v 1< 2< 4v"
  expect tab.has_text(css("dialog"), "Start Manor No. 1 over?") and tab.is_focused("Cancel")
  tab.press("escape")
  tab.reload()
  expect arrows(tab) == "0v 1< 2< 4v"
  tab.click("Start over")
  tab.click("Clear the board")
  expect arrows(tab) == ""
  tab.click("Undo")
  expect arrows(tab) == "0v 1< 2< 4v" and tab.is_disabled("Undo")
}

test "declining to start over changes nothing, and keys don't reach the court meanwhile" {
  tab = open_tab("/?court=castle-2")
  follow_hint(tab)
  tab.click("Hint")
  (screen, saved) = (tab.screen(), tab.stored(:local, save_key))
  tab.click("Start over")
  expect tab.has_text(css("dialog"), "Start Castle No. 2 over?")
  tab.press("ctrl+z")
  tab.press(each("escape", "enter"))
  expect tab.screen() == screen and tab.stored(:local, save_key) == saved
  expect tab.is_focused("Start over")
}

test "a crown stays through Undo, Start over and a replay, and counts once" {
  set_time_limit(120s)
  tab = open_tab("/")
  solve_first_court(tab)
  tab.click("Undo")
  expect crowns(tab) == ["1 solved"]
  start_over(tab)
  tab.reload()
  expect arrows(tab) == "" and crowns(tab) == ["1 solved"]
  drag(tab, [4, 8])
  tab.reload()
  expect arrows(tab) == "4v" and not tab.is_visible("The court is settled!")
  follow_hint(tab)
  expect arrows(tab) == "0v 4v"
  solve_first_court(tab)
  tab.reload()
  expect tab.is_visible("The court is settled!") and crowns(tab) == ["1 solved"]
}

test "a tab that starts over keeps a crown that another has won while it was asking" {
  set_time_limit(120s)
  first = open_tab("/")
  second = open_tab("/")
  follow_hint(first)
  first.click("Start over")
  while second.is_enabled("Hint") { follow_hint(second) }
  first.click("Clear the board")
  for tab in [first, second] { expect arrows(tab) == "" and crowns(tab) == ["1 solved"] }
  first.click("Undo")
  expect second.is_visible("The court is settled!")
}

const notice =
  "Your progress couldn't be read. The old save has been set aside, and you're starting afresh."

test "an unreadable save is set aside with a notice, and play goes on" {
  text = `{"begun":{"manor-3":[{"arrow":"sideways"}]}}`
  tab = open_page("/", save: text)
  expect tab.is_visible(notice) and arrows(tab) == ""
  expect tab.stored(:local, "progress.unread") == text
  follow_hint(tab)
  wait(10m)
  expect tab.is_visible(notice)
  tab.reload()
  expect not tab.is_visible(notice) and arrows(tab) == "4v"
  expect tab.stored(:local, "progress.unread") == text
}

test "a first visit gives no notice, and nor does a save from before crowns were kept" {
  expect not open_tab("/").is_visible(notice)
  tab = open_page("/", save: `{"solved":[{"rank":"manor","number":1}]}`)
  expect tab.is_visible("The court is settled!") and not tab.is_visible(notice)
}

const whole_save = `{"solved":[{"rank":"manor","number":2}],"begun":{"manor-1":[{"arrow":"down"}]}}`

type Arrival = before_opening | heard | missed
type NextSave = draw | open_another

test "however and whenever a save is damaged, the player is told once if it can't be read" (
  place: u8,
  patch: u8,
  arrival: Arrival,
  next: NextSave,
) {
  set_time_limit(120s)
  at = place % whole_save.size
  rest = whole_save[at + 1..]
  text = whole_save[..at] + ["", rest, "0{rest}", " {whole_save[at..]}"][patch % 4]
  tab = if arrival == :before_opening { open_page("/", save: text) } else { open_tab("/") }
  if arrival != :before_opening {
    tab.store(:local, save_key, text, is_heard: arrival == :heard)
  }

  is_lost = json.try_decode<Progress>(text) is none
  expect tab.is_visible(notice) == (is_lost and arrival != :missed)
  match next {
    :draw => tab.press_in(css("#board"), "shift+right")
    :open_another => tab.press_in("Next court", "enter")
  }

  expect tab.count(css("[role=alert]", text: notice)) == Int(is_lost)
  expect tab.stored(:local, "progress.unread") == if is_lost { some(text) } else { none }
}

test "the notice can be dismissed, and the old text outlasts a full store" {
  tab = open_blank_tab()
  tab.store(:local, save_key, "\{")
  tab.set_storage_full(each(false, true))
  tab.visit("/")
  expect tab.is_visible(notice)
  tab.click("Dismiss the notice")
  follow_hints(tab, 2)
  wait(1s)
  expect not tab.is_visible(notice) and arrows(tab) == "0v 4v"
  expect [save_key, "progress.unread"].any(key => tab.stored(:local, key) == "\{")
}
