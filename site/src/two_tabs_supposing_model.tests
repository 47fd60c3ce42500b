// Supposes in two tabs by turns, against a plain model that shares nothing with attempt.stet.
import random
import test_tabs { BrowserTab, css, open_tab }
import ./attempt { Attempt, Premise }
import ./grid { Direction }
import ./hints { hint_for }
import ./names { name }
import ./playing { arrows, crosses, premise, start_over }
import ./position { Change, Position }
import ./puzzles { Puzzle }

with test_tabs

const answer = Puzzle(:manor, 1).answer

type Move =
  | suppose
  | arrow(is_by_maud: Bool, is_down: Bool)
  | cross(is_by_maud: Bool, is_down: Bool)
  | keep
  | take_back
  | rule_out
  | hint
  | undo
  | redo
  | reload
  | look_elsewhere
  | start_over

data Board { marks: Position, firm: Position? = none, premise: (Int, Direction)? = none }

fn Board.is_firm(self, cell: Int, way: Direction) -> Bool {
  firm = @firm else return true
  (now, before) = (@marks.marks[cell], firm.marks[cell])
  if now.arrow == way { before.arrow == way } else { before.crossed.has(way) }
}

fn Board.marked(self, cell: Int, change: Change) -> Board {
  var next = copy self
  next.marks.apply(cell, change)
  if @premise is some((at, way)) and next.marks.marks[at].arrow != way { next.premise = none }
  if next.premise is none and change is :back(way) and not next.is_firm(cell, way) {
    next.premise = (cell, way)
  }

  next
}

fn Board.taken_back(self) -> Board { Board { marks: @firm else @marks } }

fn Board.ruled_out(self) -> Board {
  (cell, way) = @premise else return self
  @taken_back().marked(cell, :cross(way))
}

// Which side a hint is about has its own model, in hints.tests.
fn Board.hinted(self) -> Board {
  attempt = if @firm is some(firm) {
    Attempt.resumed(firm, @marks, @premise.map(((cell, way)) => Premise { cell, way }))
  } else {
    Attempt(@marks)
  }

  hint = hint_for(attempt, answer) else panic("too few moves to solve a court")
  if hint.advice is :must_back | :cannot_back { return @marked(hint.cell, hint.change()) }
  if @premise == (hint.cell, hint.way) { return @ruled_out() }
  start = if @is_firm(hint.cell, hint.way) { @taken_back() } else { copy self }
  start.marked(hint.cell, :unmark(hint.way))
}

fn side(is_by_maud: Bool, is_down: Bool) -> (Int, Direction) {
  (Int(is_by_maud), if is_down { :down } else if is_by_maud { :left } else { :right })
}

fn Board.after(self, move: Move) -> Board {
  match move {
    :suppose => Board { ..self, firm: @firm else @marks }
    :arrow(is_by_maud, is_down) => {
      (cell, way) = side(is_by_maud, is_down)
      @marked(cell, if @marks.marks[cell].arrow == way { :unmark(way) } else { :back(way) })
    }
    :cross(is_by_maud, is_down) => {
      (cell, way) = side(is_by_maud, is_down)
      @marked(cell, if @marks.marks[cell].crossed.has(way) { :unmark(way) } else { :cross(way) })
    }
    :keep => Board { marks: @marks }
    :take_back => @taken_back()
    :rule_out => @ruled_out()
    :hint => @hinted()
    :start_over => Board { marks: Position(answer.court) }
    :undo | :redo | :reload | :look_elsewhere => self
  }
}

fn draw(tab: BrowserTab, tool: Str, at: (Int, Direction)) {
  tab.press_in(tool, "enter")
  tab.press_in(css("#board"), "left")
  if at.0 == 1 { tab.press("right") }
  tab.press("shift+{at.1.name}")
}

// A click could move the test to Chromium, which is far slower.
fn Move.make_in(self, tab: BrowserTab) {
  match self {
    :suppose => tab.press("s")
    :arrow(is_by_maud, is_down) => draw(tab, "Arrow", side(is_by_maud, is_down))
    :cross(is_by_maud, is_down) => draw(tab, "Cross out", side(is_by_maud, is_down))
    :keep => tab.press("k")
    :take_back => tab.press("t")
    :rule_out => tab.press("r")
    :hint => {
      tab.press("h")
      tab.press_in(css("#counsel .primary"), "enter")
    }
    :undo => tab.press("ctrl+z")
    :redo => tab.press("ctrl+shift+z")
    :reload => tab.reload()
    :look_elsewhere => for label in ["Next court", "Previous court"] {
      tab.press_in(label, "enter")
    }
    :start_over => if tab.is_enabled("Start over") { start_over(tab) }
  }
}

fn expect_supposition(tab: BrowserTab, board: Board) {
  expect (premise(tab) is none) == (board.firm is none)
  expect tab.count(css(".halo")) == Int(board.premise is not none)
  if board.premise is some((cell, _)) {
    backed = board.marks.backed_by(cell) else panic("a premise is an arrow")
    expect premise(tab)
      == "Supposing that {name(answer.court, cell)} backs {name(answer.court, backed)}."
  }

  var supposed = 0
  for cell, mark in board.marks.marks {
    marked = Direction.all.filter(way => mark.arrow == way or mark.crossed.has(way))
    supposed += marked.count(way => not board.is_firm(cell, way))
  }

  expect tab.count(css(".marks .supposed")) == supposed
}

fn expect_marks(tab: BrowserTab, position: Position) {
  var expected_arrows = List<Text>(), expected_crosses = List<Text>()
  for cell, mark in position.marks {
    for index, sign in ["^", ">", "v", "<"] {
      if mark.arrow == Direction.all[index] { expected_arrows.push("{cell}{sign}") }
      if mark.crossed.has(Direction.all[index]) { expected_crosses.push("{cell}{sign}") }
    }
  }

  expect arrows(tab) == expected_arrows.join(" ") and crosses(tab) == expected_crosses.join(" ")
}

data Steps { past: List<Board> = [], future: List<Board> = [] }

test "Take back restores the marks that stood when the supposition opened, whatever came between" {
  set_time_limit(240s)
  var rng = random.new(each(0..16)), at = 0
  tabs = [open_tab("/"), open_tab("/")]
  var board = Board { marks: Position(answer.court) }, steps = [Steps {}, Steps {}]
  for _ in 0..40 {
    if rng.chance(0.2) { at = 1 - at }
    (is_by_maud, is_down) = (rng.chance(0.5), rng.chance(0.5))
    common: List<Move> = [
      :suppose,
      :arrow(is_by_maud, is_down),
      :cross(is_by_maud, is_down),
      :hint,
      :undo,
    ]
    rare: List<Move> = [:keep, :take_back, :rule_out, :redo, :reload, :look_elsewhere, :start_over]
    moves = common + common + rare
    move = moves[rng.below(moves.size)]
    move.make_in(tabs[at])
    var next = board.after(move)
    edit own = steps[at]
    if move == :undo and own.past.pop() is some(earlier) {
      own.future.push(board)
      next = earlier
    } else if move == :redo and own.future.pop() is some(later) {
      own.past.push(board)
      next = later
    } else if move is :reload | :look_elsewhere {
      own = Steps {}
    } else if next != board {
      own = Steps { past: own.past + [board] }
    }

    if next != board { steps[1 - at] = Steps {} }
    board = next
    for tab in tabs { expect_supposition(tab, board) }
    if board.firm is none { expect_marks(tabs[1 - at], board.marks) }
  }

  tabs[1].press("t")
  expect_marks(tabs[0], board.firm else board.marks)
}
