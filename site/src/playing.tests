// Helpers for the page tests. Most of those play the first court, whose cells and answer are:
//
//    0 Odo 2 v     1 Maud <       2 Piers <     3 Edith v
//    4 Hugh 3 v    5 Sybil 0 v    6 Giles 0 >   7 Isolde v
//    8 Duke 5      9 Cecily 1 >  10 Bishop 2   11 Joan v
//   12 Wat ^      13 Queen 6     14 Drogo <    15 Hilda 4 <
import json
import test_tabs { BrowserTab, css, open_blank_tab, open_tab }
import ./attempt { Attempt }
import ./position { Position }
import ./progress { CourtId, Progress }

// The tests spell this out for themselves, since a page that changed it would lose every save.
pub const save_key = "progress"

// Opens a tab on a device that may have a touch screen, or a save from an earlier visit.
pub fn open_page(address: Str, has_touch: Bool = false, save: Str? = none) -> BrowserTab {
  tab = open_blank_tab()
  if has_touch { tab.add_touch_screen() }
  if save is some(text) { tab.store(:local, save_key, text) }
  tab.visit(address)
  tab
}

pub fn open_on_phone(court: Str) -> BrowserTab {
  tab = open_page("/?court={court}", has_touch: true)
  tab.resize(390, 800)
  tab
}

// Opens a court as if these marks had been made on an earlier visit.
pub fn open_with_marks(id: CourtId, position: Position) -> BrowserTab {
  open_with_attempt(id, Attempt(position))
}

pub fn open_with_attempt(id: CourtId, attempt: Attempt) -> BrowserTab {
  var progress = Progress()
  progress.store(id, attempt)
  open_page("/?court={id.slug()}", save: json.encode(progress))
}

// Opens a blank court, follows every hint before the nth, and asks for that one.
pub fn open_at_hint(court: Str, nth: Int) -> BrowserTab {
  tab = open_tab("/?court={court}")
  follow_hints(tab, nth - 1)
  tab.click("Hint")
  tab
}

// Returns none if nothing has been saved.
pub fn saved_progress(tab: BrowserTab) -> Progress? {
  text = try tab.stored(:local, save_key)
  some(json.try_decode<Progress>(text) else panic("a bad save"))
}

// A place in the board's drawing, for a court of any size. The offsets are from the middle of the
// cell, as shares of its width.
fn place_of(tab: BrowserTab, cell: Int, dx: F64, dy: F64) -> (F64, F64) {
  cells = tab.count(css(".seat"))
  side = [4, 5, 6, 7].first_where(it => it * it == cells) else panic("no court is that size")
  ((F64(cell % side) + 0.5 + dx) * 100.0, (F64(cell / side) + 0.5 + dy) * 100.0)
}

pub fn point(tab: BrowserTab, cell: Int, dx: F64 = 0.0, dy: F64 = 0.0) {
  (x, y) = place_of(tab, cell, dx, dy)
  tab.point_at(css("#board"), x, y)
}

pub fn put_finger(tab: BrowserTab, cell: Int, dy: F64 = 0.0, finger: Int = 1) {
  (x, y) = place_of(tab, cell, 0.0, dy)
  tab.finger_down(css("#board"), x, y, finger: finger)
}

pub fn slide_finger(tab: BrowserTab, cell: Int, finger: Int = 1) {
  (x, y) = place_of(tab, cell, 0.0, 0.0)
  tab.finger_move(css("#board"), x, y, finger: finger)
}

pub fn begin_drag(tab: BrowserTab, cells: [Int]) {
  point(tab, cells[0])
  tab.pointer_down()
  for cell in cells[1..] { point(tab, cell) }
}

pub fn drag(tab: BrowserTab, cells: [Int]) {
  begin_drag(tab, cells)
  tab.pointer_up()
}

pub fn cross_out(tab: BrowserTab, cells: [Int]) {
  tab.click("Cross out")
  drag(tab, cells)
  tab.click("Arrow")
}

pub fn click_beside(tab: BrowserTab, cell: Int, dx: F64 = 0.0, dy: F64 = 0.0) {
  point(tab, cell, dx, dy)
  tab.pointer_down()
  tab.pointer_up()
}

// The cells that have an element which matches, where "@" in the selector stands for the cell.
pub fn cells_with(tab: BrowserTab, selector: Str) -> List<Int> {
  List
    .filled_by(tab.count(css(".seat")), cell => cell)
    .filter(cell => tab.count(css(selector.replace("@", "[data-cell='{cell}']"))) > 0)
}

// Reads the arrows back from how they're turned in the drawing, as in "0v 1<".
pub fn arrows(tab: BrowserTab) -> Text { drawn(tab, "arrow") }

pub fn crosses(tab: BrowserTab) -> Text { drawn(tab, "cross") }

pub fn supposed_arrows(tab: BrowserTab) -> Text { drawn(tab, "arrow.supposed") }

fn drawn(tab: BrowserTab, kind: Str) -> Text {
  var found = List<Text>()
  for cell in cells_with(tab, ".marks@ .{kind}") {
    for turns, sign in ["^", ">", "v", "<"] {
      mark = css(".marks[data-cell='{cell}'] .{kind}[transform^='rotate({turns * 90})']")
      if tab.count(mark) > 0 { found.push("{cell}{sign}") }
    }
  }

  found.join(" ")
}

pub const no_premise = "Supposing… Draw an arrow as your premise."

// What the page says is being supposed, or none if no supposition is open.
pub fn premise(tab: BrowserTab) -> Text? { tab.texts(css("#supposition p")).first() }

// What the header says of each size that has a crown, as in "1 solved".
pub fn crowns(tab: BrowserTab) -> List<Text> { tab.texts(css("header small")) }

// Presses Hint, and returns its headline.
pub fn ask_for_hint(tab: BrowserTab) -> Text {
  tab.click("Hint")
  tab.texts(css("#counsel h2"))[0]
}

pub fn follow_hint(tab: BrowserTab) {
  tab.click("Hint")
  tab.click(css("#counsel .primary"))
}

pub fn follow_hints(tab: BrowserTab, count: Int) {
  for _ in 0..count { follow_hint(tab) }
}

pub fn start_over(tab: BrowserTab) {
  tab.press_in("Start over", "enter")
  tab.press_in("Clear the board", "enter")
}

pub fn solve_first_court(tab: BrowserTab) {
  drag(tab, [2, 0, 8])
  drag(tab, [12, 8])
  drag(tab, [5, 9, 10])
  drag(tab, [6, 7])
  drag(tab, [3, 15, 13])
}
