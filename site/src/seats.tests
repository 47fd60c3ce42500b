import test_tabs { BrowserTab, css, open_tab }
import ./playing { cross_out, drag, open_with_attempt, open_with_marks }
import ./progress { CourtId }
import ./puzzles { Puzzle, Rank }
import ./sketches { scribbled, supposed }

with test_tabs

fn heard(tab: BrowserTab, cell: Int) -> Text { tab.name_of(css("#seat-{cell}")) }

test "a screen reader hears each person's count, arrow, crosses and throne" {
  tab = open_tab("/")
  drag(tab, [1, 0, 8])
  drag(tab, [5, 9, 10])
  drag(tab, [14, 13])
  tab.click("Cross out")
  drag(tab, [1, 5])
  drag(tab, [1, 2])
  expect heard(tab, 1)
    == "Maud has 0 followers. Points left. Not right. Not down. Holds up the Duke."
  expect heard(tab, 0) == "Odo has 1 of 2 followers so far. Points down. Holds up the Duke."
  expect heard(tab, 9) == "Cecily has exactly 1 follower. Points right. Holds up the Bishop."
  expect heard(tab, 14) == "Drogo has 0 followers. Points left. Holds up the Queen."
  expect heard(tab, 10) == "The Bishop has exactly 2 followers."
  drag(tab, [2, 1])
  expect heard(tab, 2) == "Piers has 0 followers. Not left."
  expect heard(tab, 0)
    == "Odo has too few followers: 1 of 2, and nobody else can join. Points down. Holds up the Duke."
}

test "a screen reader hears who is in a circle, and not of someone who only backs one" {
  tab = open_tab("/")
  drag(tab, [2, 3, 7])
  drag(tab, [7, 3])
  expect heard(tab, 3) == "Edith has 2 followers. Points down. In a circle."
  expect heard(tab, 7) == "Isolde has 2 followers. Points up. In a circle."
  expect heard(tab, 2) == "Piers has 0 followers. Points right."
  expect tab.has_text(
    css("#counsel[aria-live=polite]"),
    "Edith and Isolde are going round in circles",
  )
}

test "a screen reader hears which marks are supposed, and which is the premise" {
  tab = open_tab("/")
  cross_out(tab, [1, 5])
  drag(tab, [4, 8])
  tab.click("Suppose")
  expect tab.name_of(css("#board")) == "The court, with a supposition open"
  drag(tab, [2, 0])
  cross_out(tab, [1, 2])
  expect heard(tab, 2) == "Piers has 0 followers. Points left, supposed, as the premise."
  expect heard(tab, 1)
    == "Maud has 1 follower. Points left, supposed. Not right, supposed. Not down."
  expect heard(tab, 4) == "Hugh has 0 of 3 followers so far. Points down. Holds up the Duke."
  expect tab.has_text(css("[aria-live=polite] #supposition"), "Supposing that Piers backs Maud.")
  tab.click("Keep")
  expect not heard(tab, 1).contains("supposed") and tab.name_of(css("#board")) == "The court"
}

test "the same marks are judged alike, whether firm or supposed, and only new ones are hollow" {
  set_time_limit(120s)
  id = CourtId { rank: Rank.all[each(0..4)] }
  attempt = supposed(Puzzle(id.rank, id.number).answer.court, each(1, 2))
  firm = attempt.firm else panic("no supposition")
  tab = open_with_attempt(id, attempt)
  for seat in seats_of(attempt.position) {
    expect_on_floor(tab, seat, attempt)
    before = firm.marks[seat.cell]
    marks = ".marks[data-cell='{seat.cell}']"
    expect tab.count(css("{marks} .arrow.supposed"))
      == Int(seat.mark.arrow is not none and seat.mark.arrow != before.arrow)
    expect tab.count(css("{marks} .cross.supposed"))
      == seat.mark.crossed.count(way => not before.crossed.has(way))
    expect tab.count(css(".halo[data-cell='{seat.cell}']"))
      == Int(attempt.premise?.cell == seat.cell)
  }

  verdicts = css("#board text, .troubles li, .plaques, .ledger")
  (supposed_verdicts, bearers) = (tab.texts(verdicts), tab.count(css(".bearer")))
  tab.press("k")
  expect tab.count(css(".supposed, .halo, .supposing")) == 0
  expect tab.texts(verdicts) == supposed_verdicts and tab.count(css(".bearer")) == bearers
}

test "a screen reader follows the keyboard's cursor" {
  tab = open_tab("/")
  tab.focus(css("#board[role=application]"))
  for key in ["right", "down", "shift+down"] { tab.press(key) }
  expect tab.attribute(css("#board"), "aria-activedescendant") == "seat-5"
  expect tab.count(test_tabs.role(:img, "Sybil has exactly 0 followers. Points down.")) == 1
}

// The seats are proved to be true of the board, so this carries those proofs on to the page.
test "the floor and the hall show what the seats say, whatever has been marked" {
  set_time_limit(120s)
  id = CourtId { rank: Rank.all[each(0..4)] }
  position = scribbled(Puzzle(id.rank, id.number).answer.court, each(1, 2, 3))
  tab = open_with_marks(id, position)
  seats = seats_of(position)
  for seat in seats { expect_on_floor(tab, seat, Attempt(position)) }
  for rival in Rival.all {
    expect_in_hall(tab, seats[position.court.throne(rival)], rival)
  }

  troubled = seats.filter(
    seat => seat.is_circling or seat.is_stranded or seat.standing is some(:too_large | :too_small)
  )
  expect tab.texts(css(".name-tag")) == troubled.map(seat => seat.name.replace("The ", ""))
}

fn expect_on_floor(tab: BrowserTab, seat: Seat, attempt: Attempt) {
  person = ".seat.{seat.colors()}[data-cell='{seat.cell}']"
  expect tab.name_of(css(person)) == seat.description(attempt)
  if seat.number is some(number) and seat.standing is some(verdict) {
    expect tab.texts(css("{person} .shield.{verdict.name}")) == ["{number}"]
    if verdict is :too_large | :too_small {
      expect tab.texts(css("{person} .tally.wrong")) == ["{seat.followers}/{number}"]
      expect tab.texts(css(".troubles li")).has(seat.summary())
    } else {
      expect tab.count(css("{person} .wrong")) == 0
      expect not tab.texts(css(".troubles li")).has(seat.summary())
    }
  } else {
    expect tab.count(css("{person} .shield")) == 0
  }

  marks = ".marks.{seat.colors()}[data-cell='{seat.cell}']"
  for (way, degrees) in [(Direction.up, 0), (:right, 90), (:down, 180), (:left, 270)] {
    turned = "[transform^='rotate({degrees})']"
    expect tab.count(css("{marks} .arrow{turned}")) == Int(seat.mark.arrow == way)
    expect tab.count(css("{marks} .cross{turned}")) == Int(seat.mark.crossed.has(way))
  }
}

fn expect_in_hall(tab: BrowserTab, throne: Seat, rival: Rival) {
  complaint = match throne.standing {
    some(:too_large) => " too many"
    some(:too_small) => " too few"
    else => ""
  }

  number = throne.number else panic("a throne wears a number")
  expect tab.texts(css(".plaques .{rival.name} .count"))
    == ["{throne.followers} of {number}{complaint}"]
  expect tab.count(css(".tower.{rival.name} .bearer")) == throne.followers
  expect tab.count(css(".tower.{rival.name}.met")) == Int(throne.followers == number)
}
