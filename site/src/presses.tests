// Drawing with clicks and drags. Touch is in fingers.tests, and a drag's path in strokes.tests.
import test_tabs { css, open_tab }
import ./grid { Direction }
import ./playing { arrows, begin_drag, cells_with, click_beside, drag, start_over }

with test_tabs

test "one drag draws a whole chain, and is one step to undo" {
  tab = open_tab("/")
  drag(tab, [2, 0, 8])
  expect arrows(tab) == "0v 1< 2< 4v"
  expect cells_with(tab, ".seat.duke@") == [0, 1, 2, 4, 8]
  tab.click("Undo")
  expect arrows(tab) == "" and tab.is_disabled("Undo")
  tab.click("Redo")
  start_over(tab)
  expect arrows(tab) == ""
  tab.click("Undo")
  expect arrows(tab) == "0v 1< 2< 4v"
}

test "Escape abandons a drag" {
  tab = open_tab("/")
  begin_drag(tab, [2, 0])
  expect arrows(tab) == "1< 2<"
  tab.press("escape")
  tab.pointer_up()
  expect arrows(tab) == "" and tab.is_disabled("Undo")
}

test "a click beside a courtier draws an arrow, and a click on either end takes it away" {
  tab = open_tab("/")
  click_beside(tab, 1)
  expect tab.is_disabled("Undo")
  click_beside(tab, 1, dx: 0.4)
  click_beside(tab, 7, dy: -0.4)
  expect arrows(tab) == "1> 7^"
  click_beside(tab, 1, dx: 0.4)
  click_beside(tab, 3, dy: 0.4)
  expect arrows(tab) == ""
}

test "in a circle of two, a click on an arrow's head takes that arrow away" {
  tab = open_tab("/")
  drag(tab, [3, 7])
  drag(tab, [7, 3])
  click_beside(tab, 7, dx: -0.19, dy: -0.42)
  expect arrows(tab) == "7^"
}

test "a click on either end of an arrow, wherever it's drawn, takes away just that one" {
  set_time_limit(120s)
  tab = open_tab("/")
  way = Direction.all[each(0..4)]
  neighbor = 5 + way.rows * 4 + way.columns
  arrow = css(".marks[data-cell='5'] .arrow")
  for (has_twin, end) in [(false, -0.1), (false, 0.1), (true, -0.1), (true, 0.1)] {
    if has_twin { drag(tab, [neighbor, 5]) }
    drag(tab, [5, neighbor])
    (box, tile) = (tab.bounding_box(arrow), tab.bounding_box(css("#seat-5 .tile")))
    dx = (box.x + box.width / 2.0 - tile.x) / tile.width - 0.5
    dy = (box.y + box.height / 2.0 - tile.y) / tile.height - 0.5
    click_beside(tab, 5, dx + end * F64(way.columns), dy + end * F64(way.rows))
    expect tab.count(arrow) == 0 and tab.count(css(".marks .arrow")) == Int(has_twin)
  }
}
