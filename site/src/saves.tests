// Saves that are damaged, old or can't be made. What a good one holds is tested in progress.tests.
import json
import test_tabs { css, open_blank_tab, open_tab, wait }
import ./playing { arrows, follow_hint, follow_hints, open_page, save_key }
import ./progress { Progress }

with test_tabs

test "a court can be played though nothing can be saved" {
  tab = open_tab("/")
  tab.set_storage_full(true)
  follow_hints(tab, 2)
  expect arrows(tab) == "0v 4v"
}

test "saved marks that break the rules are left out" {
  tab = open_tab("/")
  tab.store(:local, save_key, `{"begun":{"manor-1":[{"arrow":"up"},{"arrow":"left"}]}}`)
  tab.reload()
  expect arrows(tab) == "1<"
}

const notice =
  "Your progress couldn't be read. The old save has been set aside, and you're starting afresh."

test "an unreadable save is set aside with a notice, and play goes on" {
  text = `{"begun":{"manor-3":[{"arrow":"sideways"}]}}`
  tab = open_page("/", save: text)
  expect tab.is_visible(notice) and arrows(tab) == ""
  expect tab.stored(:local, "progress.unread") == text
  follow_hint(tab)
  wait(10m)
  expect tab.is_visible(notice)
  tab.reload()
  expect not tab.is_visible(notice) and arrows(tab) == "4v"
  expect tab.stored(:local, "progress.unread") == text
}

test "a first visit gives no notice, and nor does a save from before crowns were kept" {
  expect not open_tab("/").is_visible(notice)
  tab = open_page("/", save: `{"solved":[{"rank":"manor","number":1}]}`)
  expect tab.is_visible("The court is settled!") and not tab.is_visible(notice)
}

const whole_save = `{"solved":[{"rank":"manor","number":2}],"begun":{"manor-1":[{"arrow":"down"}]}}`

type Arrival = before_opening | heard | missed
type NextSave = draw | open_another

test "however and whenever a save is damaged, the player is told once if it can't be read" (
  place: u8,
  patch: u8,
  arrival: Arrival,
  next: NextSave,
) {
  set_time_limit(120s)
  at = place % whole_save.size
  rest = whole_save[at + 1..]
  text = whole_save[..at] + ["", rest, "0{rest}", " {whole_save[at..]}"][patch % 4]
  tab = if arrival == :before_opening { open_page("/", save: text) } else { open_tab("/") }
  if arrival != :before_opening {
    tab.store(:local, save_key, text, is_heard: arrival == :heard)
  }

  is_lost = json.try_decode<Progress>(text) is none
  expect tab.is_visible(notice) == (is_lost and arrival != :missed)
  match next {
    :draw => tab.press_in(css("#board"), "shift+right")
    :open_another => tab.press_in("Next court", "enter")
  }

  expect tab.count(css("[role=alert]", text: notice)) == Int(is_lost)
  expect tab.stored(:local, "progress.unread") == if is_lost { some(text) } else { none }
}

test "the notice can be dismissed, and the old text outlasts a full store" {
  tab = open_blank_tab()
  tab.store(:local, save_key, "\{")
  tab.set_storage_full(each(false, true))
  tab.visit("/")
  expect tab.is_visible(notice)
  tab.click("Dismiss the notice")
  follow_hints(tab, 2)
  wait(1s)
  expect not tab.is_visible(notice) and arrows(tab) == "0v 4v"
  expect [save_key, "progress.unread"].any(key => tab.stored(:local, key) == "\{")
}
