// What the hall says of promises. The first court is drawn at the top of playing.tests.
import test_tabs { BoundingBox, BrowserTab, css, open_tab, role, wait }
import ./court { Rival }
import ./playing { begin_drag, cross_out, drag, follow_hints, open_with_marks, solve_first_court }
import ./progress { CourtId }
import ./promises { promise }
import ./puzzles { Puzzle, Rank }
import ./sketches { funneled, scribbled }
import ./verdict { support }

with test_tabs

// The count and the promise under each throne, in the order that they're read.
fn plaques(tab: BrowserTab) -> List<Text> {
  ["queen", "duke", "bishop"].map(rival => {
    tab.texts(css(".plaques .{rival} :is(.count, .promise span)")).join(", ")
  })
}

fn ledger(tab: BrowserTab) -> Text { tab.texts(css(".ledger"))[0] }

const blank: List<Text> = ["0 of 6", "0 of 5", "0 of 2"]
const blank_ledger = "0 + 0 + 0 + 13 unsettled = 13 courtiers"

test "a numbered backer promises followers, and fewer once some have come" {
  tab = open_tab("/")
  expect plaques(tab) == blank and ledger(tab) == blank_ledger
  drag(tab, [4, 8])
  expect plaques(tab) == ["0 of 6", "1 of 5, 3 more promised", "0 of 2"]
  expect ledger(tab) == "0 + 1 + 0 + 3 promised + 9 free = 13 courtiers"
  drag(tab, [0, 4])
  expect plaques(tab) == ["0 of 6", "2 of 5, 2 more promised", "0 of 2"]
  expect ledger(tab) == "0 + 2 + 0 + 2 promised + 9 free = 13 courtiers"
}

test "a promise follows a drag before it's let go, and goes when the drag is canceled" {
  tab = open_tab("/")
  drag(tab, [15, 14])
  expect plaques(tab) == blank and ledger(tab) == blank_ledger
  begin_drag(tab, [14, 13])
  expect plaques(tab) == ["2 of 6, 4 more promised", "0 of 5", "0 of 2"]
  expect ledger(tab) == "2 + 0 + 0 + 4 promised + 7 free = 13 courtiers"
  tab.press("escape")
  expect plaques(tab) == blank and ledger(tab) == blank_ledger
}

test "a promise past a throne's number changes no shield, height or warning" {
  tab = open_tab("/")
  drag(tab, [5, 9, 10])
  wait(1s)
  on_two_bearers = tab.bounding_box(css(".bishop .litter"))
  tab.click("Undo")

  drag(tab, [15, 11, 10])
  wait(1s)
  expect plaques(tab) == ["0 of 6", "0 of 5", "2 of 2, 4 more promised"]
  expect tab.texts(css("#seat-10 .shield.met")) == ["2"]
  expect tab.count(css(".bishop.met .bearer")) == 2
  expect tab.bounding_box(css(".bishop .litter")) == on_two_bearers
  expect tab.count(css(".troubles, .wrong")) == 0
}

test "a promise passes through smaller numbers" {
  tab = open_tab("/")
  drag(tab, [4, 5, 9, 10])
  expect plaques(tab) == ["0 of 6", "0 of 5", "3 of 2 too many, 3 more promised"]
  expect ledger(tab) == "0 + 0 + 3 + 3 promised + 7 free = 13 courtiers"
}

test "a supposed arrow promises until it's taken back, and a firm one after a reload" {
  tab = open_tab("/")
  drag(tab, [4, 8])
  tab.click("Suppose")
  drag(tab, [9, 13])
  expect plaques(tab) == ["1 of 6, 1 more promised", "1 of 5, 3 more promised", "0 of 2"]
  expect ledger(tab) == "1 + 1 + 0 + 4 promised + 7 free = 13 courtiers"
  tab.click("Take back")
  expect plaques(tab) == ["0 of 6", "1 of 5, 3 more promised", "0 of 2"]
  tab.reload()
  expect plaques(tab) == ["0 of 6", "1 of 5, 3 more promised", "0 of 2"]
}

fn promise_everyone(tab: BrowserTab) {
  for cells in [[4, 8], [12, 8], [9, 10], [15, 14], [14, 13]] { drag(tab, cells) }
}

test "every throne can have a promise, and a solved court has none" {
  tab = open_tab("/")
  promise_everyone(tab)
  expect plaques(tab)
    == ["2 of 6, 4 more promised", "2 of 5, 3 more promised", "1 of 2, 1 more promised"]
  expect ledger(tab) == "2 + 2 + 1 + 8 promised = 13 courtiers"
  solve_first_court(tab)
  expect plaques(tab) == ["6 of 6", "5 of 5", "2 of 2"]
  expect ledger(tab) == "6 + 5 + 2 + 0 unsettled = 13 courtiers"
}

test "the line still adds up when more are promised than are left" {
  tab = open_tab("/")
  promise_everyone(tab)
  drag(tab, [2, 6, 10])
  expect plaques(tab)
    == ["2 of 6, 4 more promised", "2 of 5, 3 more promised", "3 of 2 too many, 1 more promised"]
  expect ledger(tab) == "2 + 2 + 3 + 6 of 8 promised = 13 courtiers"
}

test "crosses that leave a promise no way to be kept don't change it" {
  tab = open_tab("/")
  drag(tab, [4, 8])
  cross_out(tab, [0, 4])
  cross_out(tab, [5, 4])
  expect tab.count(css("#seat-4 .shield.too_small")) == 1
  expect plaques(tab) == ["0 of 6", "1 of 5, 3 more promised", "0 of 2"]
}

test "a screen reader hears a promise with its throne's count, and the help explains it" {
  tab = open_tab("/")
  drag(tab, [4, 8])
  expect tab.texts(role(:item)).count(item => item.ends_with("1 of 5 3 more promised")) == 1
  expect tab.count(css(".hall [aria-hidden] .promise, .promise[aria-hidden]")) == 0
  tab.click("How to play")
  expect tab.has_text(css("dialog"), "A throne is promised the followers who are still to come")
}

test "the hall gives the promises of a scribbled board, and its line adds up" {
  set_time_limit(120s)
  id = CourtId { rank: Rank.all[each(0..4)] }
  position = scribbled(Puzzle(id.rank, id.number).answer.court, each(1, 2, 3))
  tab = open_with_marks(id, position)
  promises = Rival.all.map(rival => promise(position, rival))
  for rival in Rival.all {
    promised = promises[Int(rival)]
    expect tab.texts(css(".{rival.name} .promise span")).join("")
      == if promised == 0 { "" } else { "{promised} more promised" }
  }

  terms = ledger(tab).split_text(" + ").list().filter_map(term => term.cut(' ').0.to_int())
  expect terms[..3] == Rival.all.map(rival => support(position, rival))
  expect terms.sum() == position.court.courtier_count() and terms.all(term => term >= 0)
  expect ledger(tab).contains(" {promises.sum()} promised") == (promises.sum() > 0)
}

// The last two have the narrowest halls of their layouts.
const windows = [(360, 800), (1280, 800), (390, 800), (844, 390), (512, 360), (769, 600)]

// Where these parts are in each window, once it's seen that none of the hall's words is cut off.
fn layouts(tab: BrowserTab, parts: Str) -> List<List<BoundingBox>> {
  var found = List<List<BoundingBox>>()
  for (width, height) in windows {
    tab.resize(width, height)
    for it in ["html", ".hall", ".plaques", ".ledger"] {
      expect not tab.overflows_horizontally(css(it))
    }

    hall = tab.bounding_box(css(".hall"))
    words = tab.bounding_boxes(css(".hall .name, .count, .promise span, .ledger span"))
    expect words.all(box => hall.x < box.x and box.x + box.width < hall.x + hall.width)
    expect words.all(box => box.y + box.height < hall.y + hall.height)
    expect words.all(box => words.count(other => other.overlaps(box)) == 1)
    found.push(tab.bounding_boxes(css(parts)))
  }

  found
}

test "a large court's promises fit, in a hall that's as large as on the blank court" {
  set_time_limit(240s)
  tab = open_tab("/?court=empire-3")
  parts = ".hall, .hall svg, .plaques li, .ledger"
  before = layouts(tab, parts).flat_map(boxes => boxes.map(box => (box.width, box.height)))
  follow_hints(tab, 22)
  expect plaques(tab)
    == ["3 of 11, 7 more promised", "2 of 20, 10 more promised", "7 of 15, 8 more promised"]
  expect ledger(tab) == "3 + 2 + 7 + 25 promised + 9 free = 46 courtiers"
  expect layouts(tab, parts).flat_map(boxes => boxes.map(box => (box.width, box.height))) == before
}

test "nothing on the page moves as promises come" {
  set_time_limit(120s)
  tab = open_tab("/")
  drag(tab, [15, 14])
  parts = "header, .frame, .toolbar, #counsel, .hall, .hall svg, .hall .name, .count, .ledger"
  before = layouts(tab, parts)
  tab.resize(1280, 800)
  for cells in [[14, 13], [4, 8], [9, 10]] { drag(tab, cells) }
  expect ledger(tab) == "2 + 1 + 1 + 8 promised + 1 free = 13 courtiers"
  expect layouts(tab, parts) == before
}

test "a large promise fits beside a count that's too large, with nobody left to keep it" {
  set_time_limit(120s)
  id = CourtId { rank: :empire }
  court = Puzzle(id.rank, id.number).answer.court
  tab = open_with_marks(id, funneled(court, court.throne(:duke), :up))
  expect ledger(tab) == "0 + 46 + 0 + 0 of 67 promised = 46 courtiers"
  _ = layouts(tab, ".hall")
}
