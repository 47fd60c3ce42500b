import test_tabs { css, open_tab }
import ./grid { Direction }
import ./playing {
  arrows, begin_drag, cells_with, click_beside, crosses, drag, open_page, point, put_finger,
  slide_finger, start_over,
}

with test_tabs

test "one drag draws a whole chain, and is one step to undo" {
  tab = open_tab("/")
  drag(tab, [2, 0, 8])
  expect arrows(tab) == "0v 1< 2< 4v"
  expect cells_with(tab, ".seat.duke@") == [0, 1, 2, 4, 8]
  tab.click("Undo")
  expect arrows(tab) == "" and tab.is_disabled("Undo")
  tab.click("Redo")
  start_over(tab)
  expect arrows(tab) == ""
  tab.click("Undo")
  expect arrows(tab) == "0v 1< 2< 4v"
}

test "a click beside a courtier draws an arrow, and a click on either end takes it away" {
  tab = open_tab("/")
  click_beside(tab, 1)
  expect tab.is_disabled("Undo")
  click_beside(tab, 1, dx: 0.4)
  click_beside(tab, 7, dy: -0.4)
  expect arrows(tab) == "1> 7^"
  click_beside(tab, 1, dx: 0.4)
  click_beside(tab, 3, dy: 0.4)
  expect arrows(tab) == ""
}

test "crosses are drawn with their own tool, with Shift or with the right button" {
  tab = open_tab("/")
  tab.key_down("shift")
  click_beside(tab, 1, dy: 0.4)
  tab.key_up("shift")
  tab.click("Cross out")
  drag(tab, [7, 6])
  expect crosses(tab) == "1v 7<" and arrows(tab) == ""
  click_beside(tab, 1, dy: 0.4)
  expect crosses(tab) == "7<"
  tab.click("Arrow")
  point(tab, 12, dx: 0.4)
  tab.right_click(css("#board"))
  expect crosses(tab) == "7< 12>" and arrows(tab) == ""
}

test "a circle is highlighted before the drag that closes it has ended" {
  tab = open_tab("/")
  drag(tab, [1, 3, 7, 6])
  expect cells_with(tab, ".seat.circling@") == []
  begin_drag(tab, [6, 2])
  expect cells_with(tab, ".seat.circling@") == [2, 3, 6, 7]
}

test "a shield is only called too small once the last way in is crossed out" {
  tab = open_tab("/")
  drag(tab, [1, 0, 8])
  drag(tab, [5, 9])
  expect tab.texts(css(".tally")) == ["1/2", "2/3", "3/5"]
  expect cells_with(tab, "@ .too_small") == []
  expect cells_with(tab, "@ .met") == [5, 6, 9]
  tab.click("Cross out")
  drag(tab, [2, 1])
  expect cells_with(tab, "@ .too_small") == [0, 4]
}

test "a following that passes its number is flagged" {
  tab = open_tab("/")
  drag(tab, [3, 0])
  expect cells_with(tab, "@ .too_large") == [0]
  expect tab.attribute(css(".seat[data-cell='0']"), "aria-label")
    == "Odo has too many followers: 3, not 2."
}

test "a second finger abandons the first one's drag, and begins none of its own" {
  tab = open_page("/", has_touch: true)
  put_finger(tab, 0)
  slide_finger(tab, 4)
  expect arrows(tab) == "0v"
  put_finger(tab, 3, finger: 2)
  slide_finger(tab, 8)
  tab.finger_up()
  slide_finger(tab, 7, finger: 2)
  tab.finger_up(finger: 2)
  expect arrows(tab) == "" and tab.is_disabled("Undo")
}

test "pointing at someone names them and outlines their following" {
  tab = open_tab("/")
  drag(tab, [2, 0, 8])
  point(tab, 0)
  expect cells_with(tab, ".outline @") == [0, 1, 2] and tab.count(css(".outline path")) == 8
  expect tab.texts(css(".name-tag")) == ["Odo"]
  drag(tab, [7, 6])
  point(tab, 12)
  expect tab.texts(css(".name-tag")) == ["Wat", "Giles"]
}

test "an interrupted touch leaves no marks" {
  tab = open_page("/", has_touch: true)
  put_finger(tab, 0)
  slide_finger(tab, 4)
  expect arrows(tab) == "0v"
  tab.cancel_touch()
  expect arrows(tab) == "" and tab.is_disabled("Undo")
}

test "the chosen tool shows on its button, and in a faint copy of the mark that a click would make" {
  tab = open_tab("/")
  for (tool, mark) in [("Cross out", "cross"), ("Arrow", "arrow")] {
    tab.click(tool)
    expect tab.texts(css(".toolbar [aria-pressed=true]")) == [tool]
    point(tab, 1, dx: 0.4)
    expect tab.count(css(".preview .{mark}[transform^='rotate(90)']")) == 1
    point(tab, 1, dy: -0.4)
    expect tab.count(css(".preview")) == 0
  }
}

test "in a circle of two, each arrow lies across both cells, and neither hides the other" {
  tab = open_tab("/")
  drag(tab, [3, 7])
  drag(tab, [7, 3])
  [down, up] = tab.bounding_boxes(css(".marks .arrow")) else panic("not two arrows")
  expect not down.overlaps(up)
  for cell in [3, 7] {
    tile = tab.bounding_box(css("#seat-{cell} .tile"))
    expect down.overlaps(tile) and up.overlaps(tile)
  }
}

test "in a circle of two, a click on an arrow's head takes that arrow away" {
  tab = open_tab("/")
  drag(tab, [3, 7])
  drag(tab, [7, 3])
  click_beside(tab, 7, dx: -0.19, dy: -0.42)
  expect arrows(tab) == "7^"
}

test "a click on either end of an arrow, wherever it's drawn, takes away just that one" {
  set_time_limit(120s)
  tab = open_tab("/")
  way = Direction.all[each(0..4)]
  neighbor = 5 + way.rows * 4 + way.columns
  arrow = css(".marks[data-cell='5'] .arrow")
  for (has_twin, end) in [(false, -0.1), (false, 0.1), (true, -0.1), (true, 0.1)] {
    if has_twin { drag(tab, [neighbor, 5]) }
    drag(tab, [5, neighbor])
    (box, tile) = (tab.bounding_box(arrow), tab.bounding_box(css("#seat-5 .tile")))
    dx = (box.x + box.width / 2.0 - tile.x) / tile.width - 0.5
    dy = (box.y + box.height / 2.0 - tile.y) / tile.height - 0.5
    click_beside(tab, 5, dx + end * F64(way.columns), dy + end * F64(way.rows))
    expect tab.count(arrow) == 0 and tab.count(css(".marks .arrow")) == Int(has_twin)
  }
}

test "with Shift held, the preview shows the other tool's mark" {
  tab = open_tab("/")
  tab.key_down("shift")
  point(tab, 1, dx: 0.4)
  expect tab.count(css(".preview .cross")) == 1 and tab.count(css(".preview .arrow")) == 0
  click_beside(tab, 1, dx: 0.4)
  expect crosses(tab) == "1>"
  tab.click("Cross out")
  point(tab, 1, dx: -0.4)
  expect tab.count(css(".preview .arrow")) == 1 and tab.count(css(".preview .cross")) == 0
}
