// What the hall says of promises. The first court is drawn at the top of playing.tests.
import test_tabs { BrowserTab, css, open_tab, role, wait }
import ./playing { begin_drag, cross_out, drag, solve_first_court }

with test_tabs

// The count and the promise under each throne, in the order that they're read.
fn plaques(tab: BrowserTab) -> List<Text> {
  ["queen", "duke", "bishop"].map(rival => {
    tab.texts(css(".plaques .{rival} :is(.count, .promise span)")).join(", ")
  })
}

fn ledger(tab: BrowserTab) -> Text { tab.texts(css(".ledger"))[0] }

const blank: List<Text> = ["0 of 6", "0 of 5", "0 of 2"]
const blank_ledger = "0 + 0 + 0 + 13 unsettled = 13 courtiers"

test "a numbered backer promises followers, and fewer once some have come" {
  tab = open_tab("/")
  expect plaques(tab) == blank and ledger(tab) == blank_ledger
  drag(tab, [4, 8])
  expect plaques(tab) == ["0 of 6", "1 of 5, 3 more promised", "0 of 2"]
  expect ledger(tab) == "0 + 1 + 0 + 3 promised + 9 free = 13 courtiers"
  drag(tab, [0, 4])
  expect plaques(tab) == ["0 of 6", "2 of 5, 2 more promised", "0 of 2"]
  expect ledger(tab) == "0 + 2 + 0 + 2 promised + 9 free = 13 courtiers"
}

test "a promise follows a drag before it's let go, and goes when the drag is canceled" {
  tab = open_tab("/")
  drag(tab, [15, 14])
  expect plaques(tab) == blank and ledger(tab) == blank_ledger
  begin_drag(tab, [14, 13])
  expect plaques(tab) == ["2 of 6, 4 more promised", "0 of 5", "0 of 2"]
  expect ledger(tab) == "2 + 0 + 0 + 4 promised + 7 free = 13 courtiers"
  tab.press("escape")
  expect plaques(tab) == blank and ledger(tab) == blank_ledger
}

test "a promise past a throne's number changes no shield, height or warning" {
  tab = open_tab("/")
  drag(tab, [5, 9, 10])
  wait(1s)
  on_two_bearers = tab.bounding_box(css(".bishop .litter"))
  tab.click("Undo")

  drag(tab, [15, 11, 10])
  wait(1s)
  expect plaques(tab) == ["0 of 6", "0 of 5", "2 of 2, 4 more promised"]
  expect tab.texts(css("#seat-10 .shield.met")) == ["2"]
  expect tab.count(css(".bishop.met .bearer")) == 2
  expect tab.bounding_box(css(".bishop .litter")) == on_two_bearers
  expect tab.count(css(".troubles, .wrong")) == 0
}

test "a promise passes through smaller numbers" {
  tab = open_tab("/")
  drag(tab, [4, 5, 9, 10])
  expect plaques(tab) == ["0 of 6", "0 of 5", "3 of 2 too many, 3 more promised"]
  expect ledger(tab) == "0 + 0 + 3 + 3 promised + 7 free = 13 courtiers"
}

test "a supposed arrow promises until it's taken back, and a firm one after a reload" {
  tab = open_tab("/")
  drag(tab, [4, 8])
  tab.click("Suppose")
  drag(tab, [9, 13])
  expect plaques(tab) == ["1 of 6, 1 more promised", "1 of 5, 3 more promised", "0 of 2"]
  expect ledger(tab) == "1 + 1 + 0 + 4 promised + 7 free = 13 courtiers"
  tab.click("Take back")
  expect plaques(tab) == ["0 of 6", "1 of 5, 3 more promised", "0 of 2"]
  tab.reload()
  expect plaques(tab) == ["0 of 6", "1 of 5, 3 more promised", "0 of 2"]
}

fn promise_everyone(tab: BrowserTab) {
  for cells in [[4, 8], [12, 8], [9, 10], [15, 14], [14, 13]] { drag(tab, cells) }
}

test "every throne can have a promise, and a solved court has none" {
  tab = open_tab("/")
  promise_everyone(tab)
  expect plaques(tab)
    == ["2 of 6, 4 more promised", "2 of 5, 3 more promised", "1 of 2, 1 more promised"]
  expect ledger(tab) == "2 + 2 + 1 + 8 promised = 13 courtiers"
  solve_first_court(tab)
  expect plaques(tab) == ["6 of 6", "5 of 5", "2 of 2"]
  expect ledger(tab) == "6 + 5 + 2 + 0 unsettled = 13 courtiers"
}

test "the line still adds up when more are promised than are left" {
  tab = open_tab("/")
  promise_everyone(tab)
  drag(tab, [2, 6, 10])
  expect plaques(tab)
    == ["2 of 6, 4 more promised", "2 of 5, 3 more promised", "3 of 2 too many, 1 more promised"]
  expect ledger(tab) == "2 + 2 + 3 + 6 of 8 promised = 13 courtiers"
}

test "crosses that leave a promise no way to be kept don't change it" {
  tab = open_tab("/")
  drag(tab, [4, 8])
  cross_out(tab, [0, 4])
  cross_out(tab, [5, 4])
  expect tab.count(css("#seat-4 .shield.too_small")) == 1
  expect plaques(tab) == ["0 of 6", "1 of 5, 3 more promised", "0 of 2"]
}

test "a screen reader hears a promise with its throne's count, and the help explains it" {
  tab = open_tab("/")
  drag(tab, [4, 8])
  expect tab.texts(role(:item)).count(item => item.ends_with("1 of 5 3 more promised")) == 1
  expect tab.count(css(".hall [aria-hidden] .promise, .promise[aria-hidden]")) == 0
  tab.click("How to play")
  expect tab.has_text(css("dialog"), "A throne is promised the followers who are still to come")
}
