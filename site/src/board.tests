// What the board shows of circles, shields and counts.
import test_tabs { BoundingBox, BrowserTab, css, open_tab }
import ./attempt { Attempt, Premise }
import ./court { Court }
import ./grid { Direction }
import ./playing {
  begin_drag, cells_with, click_beside, drag, open_at_hint, open_with_attempt, open_with_marks,
}
import ./position { Position }
import ./progress { CourtId }
import ./puzzles { Puzzle, Rank }
import ./sketches { funneled, scribbled }

with test_tabs

test "a circle is highlighted before the drag that closes it has ended" {
  tab = open_tab("/")
  drag(tab, [1, 3, 7, 6])
  expect cells_with(tab, ".seat.circling@") == []
  begin_drag(tab, [6, 2])
  expect cells_with(tab, ".seat.circling@") == [2, 3, 6, 7]
}

test "a shield is only called too small once the last way in is crossed out" {
  tab = open_tab("/")
  drag(tab, [1, 0, 8])
  drag(tab, [5, 9])
  expect tab.texts(css(".tally")) == ["1/2", "2/3", "3/5"]
  expect cells_with(tab, "@ .too_small") == []
  expect cells_with(tab, "@ .met") == [5, 6, 9]
  tab.click("Cross out")
  drag(tab, [2, 1])
  expect cells_with(tab, "@ .too_small") == [0, 4]
}

test "a following that passes its number is flagged" {
  tab = open_tab("/")
  drag(tab, [3, 0])
  expect cells_with(tab, "@ .too_large") == [0]
  expect tab.attribute(css(".seat[data-cell='0']"), "aria-label")
    == "Odo has too many followers: 3, not 2."
}

// The box of the count that reads like this, which has to be the only one.
fn count_reading(tab: BrowserTab, words: Str) -> BoundingBox {
  tab.bounding_box(css(".tally", text: words))
}

test "in a circle of two, neither arrow lies over a count" {
  id = CourtId { rank: :empire, number: 3 }
  var position = Position(Puzzle(id.rank, id.number).answer.court)
  position.apply(25, :back(:down))
  position.apply(32, :back(:up))
  tab = open_with_marks(id, position)
  expect tab.name_of(css("#seat-25")).starts_with("Maud has 1 of 11")
  arrows = tab.bounding_boxes(css(".marks .arrow"))
  expect arrows.size == 2 and not arrows.any(it => it.overlaps(count_reading(tab, "1/11")))
}

// Whether a box is inside a frame, with this much to spare all round.
fn is_within(box: BoundingBox, frame: BoundingBox, margin: F64) -> Bool {
  frame.x + margin <= box.x
    and box.x + box.width <= frame.x + frame.width - margin
    and frame.y + margin <= box.y
    and box.y + box.height <= frame.y + frame.height - margin
}

test "a hint's frame goes round a count" {
  tab = open_at_hint("castle-2", 7)
  expect is_within(count_reading(tab, "3/9"), tab.bounding_box(css(".subject")), 5.0)
}

// A box leaves out the stroke, so everything has to keep half of the widest one away.
fn expect_clear_counts(tab: BrowserTab) {
  gap = tab.bounding_box(css("#seat-0 .tile")).width * 0.03
  shapes = "#board :is(path, rect, circle, ellipse, text):not(.seat *, .veil, .cursor, .subject)"
  things = tab.bounding_boxes(css(shapes))
  frames = tab.bounding_boxes(css(".cursor, .subject"))
  tiles = tab.bounding_boxes(css(".tile"))
  numbers = tab.bounding_boxes(css("#board .shield text"))
  for count in tab.bounding_boxes(css(".tally")) {
    room = BoundingBox {
      x: count.x - gap,
      y: count.y - gap,
      width: count.width + 2.0 * gap,
      height: count.height + 2.0 * gap,
    }

    expect things.filter(thing => thing.overlaps(room)) == []
    expect frames.all(frame => is_within(count, frame, gap) or not frame.overlaps(room))

    // The top of a line of text is empty, above its figures.
    expect numbers.all(
      it => not it.overlaps(count) or count.y + count.height < it.y + it.height * 0.15
    )

    // An outline runs along the edges of tiles.
    expect tiles.any(tile => is_within(count, tile, gap))
  }
}

fn inner_wearer(court: Court) -> Int {
  court.courtiers().last_where(cell => {
    court.numbers[cell] is not none
      and Direction.all.all(way => court.grid.neighbor(cell, way) is not none)
  }) else panic("nobody away from the walls wears a number")
}

test "nothing on the floor touches a count, and a count touches nothing" {
  set_time_limit(120s)
  id = CourtId { rank: Rank.all[each(0..4)] }
  court = Puzzle(id.rank, id.number).answer.court
  leader = inner_wearer(court)
  positions = Direction.all.map(way => funneled(court, leader, way))
    + [scribbled(court, 1), scribbled(court, 2)]
  for position in positions {
    tab = open_with_marks(id, position)
    expect tab.count(css(".tally")) > 0

    // This brings the cursor and an outline to the leader.
    click_beside(tab, leader)
    expect_clear_counts(tab)
    tab.press("h")
    expect_clear_counts(tab)
    tab.close()
  }
}

test "the premise's disc touches no count, whichever way it points" {
  set_time_limit(120s)
  id = CourtId { rank: :castle, number: 2 }
  court = Puzzle(id.rank, id.number).answer.court
  leader = inner_wearer(court)
  for way in Direction.all {
    attempt =
      Attempt.resumed(Position(court), funneled(court, leader, way), Premise { cell: leader, way })
    tab = open_with_attempt(id, attempt)
    expect_clear_counts(tab)
    expect tab.count(css(".halo")) == 1
    tab.close()
  }
}
