// Plays one tab against a plain model, while other tabs save.
import json
import test_tabs { BrowserTab, css, open_tab }
import ./attempt { Attempt }
import ./playing { save_key, saved_progress, start_over }
import ./position { Position }
import ./progress { CourtId, Progress }
import ./puzzles { Puzzle }
import ./sketches { scribbled }
import ./verdict { is_solved }

with test_tabs

const id = CourtId { rank: :manor }
const answer = Puzzle(id.rank, id.number).answer
const other_id = CourtId { rank: :manor, number: 2 }
const other_answer = Puzzle(other_id.rank, other_id.number).answer

type Play = scribble(seed: u32) | solve | start_over
type Move = draw | clear | undo | redo | start_over
type Event = this_tab(Move) | other_tab(play: Play, is_same_court: Bool, is_heard: Bool)

type Model {
  saved: Position,
  // What the tab last knew of.
  seen: Position,
  past: List<Position> = [],
  future: List<Position> = [],
}

fn Model.catch_up(edit self) {
  if @seen != @saved { self = Model { saved: @saved, seen: @saved } }
}

fn Model.make(edit self, move: Move) {
  saw_arrow = @seen.marks[0].arrow == :right
  @catch_up()
  var next = copy @saved
  match move {
    :undo => {
      next = @past.pop() else return
      @future.push(@saved)
    }
    :redo => {
      next = @future.pop() else return
      @past.push(@saved)
    }
    :start_over => next = Position(answer.court)
    _ if is_solved(next) => return
    :draw => next.apply(0, if saw_arrow { :unmark(:right) } else { :back(:right) })
    :clear => next.apply(0, :clear)
  }

  if move is not :undo | :redo and next != @saved {
    @past.push(@saved)
    @future.clear()
  }

  @saved = next
  @seen = next
}

// A click could move the test to Chromium, which is far slower.
fn Move.make_in(self, tab: BrowserTab) {
  match self {
    :draw => tab.press_in(css("#board"), "shift+right")
    :clear => tab.press_in(css("#board"), "backspace")
    :undo => tab.press("ctrl+z")
    :redo => tab.press("ctrl+shift+z")
    :start_over => start_over(tab)
  }
}

fn Play.position(self, solution: Position) -> Position {
  match self {
    :scribble(seed) => scribbled(solution.court, seed)
    :solve => solution
    :start_over => Position(solution.court)
  }
}

test "every move starts from the newest marks, and loses nobody's marks or crown" (
  events: [Event; 8],
) {
  set_time_limit(120s)
  tab = open_tab("/?court={id.slug()}")
  var model = Model { saved: Position(answer.court), seen: Position(answer.court) }
  var crowned = Set<CourtId>()
  for event in events {
    match event {
      :this_tab(:start_over) if model.seen.is_blank() => expect tab.is_disabled("Start over")
      :this_tab(move) => {
        move.make_in(tab)
        model.make(move)
      }
      :other_tab(play, is_same_court, is_heard) => {
        var progress = saved_progress(tab) else Progress()
        if is_same_court {
          progress.store(id, Attempt(play.position(answer)))
        } else {
          progress.store(other_id, Attempt(play.position(other_answer)))
          if play == :solve { crowned.add(other_id) }
        }

        // A browser doesn't tell of a save that changes nothing.
        is_news = tab.stored(:local, save_key) != json.encode(progress)
        tab.store(:local, save_key, json.encode(progress), is_heard: is_heard)
        model.saved = progress.restore(id, answer).position
        if is_heard and is_news { model.catch_up() }
      }
    }

    if is_solved(model.saved) { crowned.add(id) }
    kept = saved_progress(tab) else Progress()
    expect kept.restore(id, answer).position == model.saved
    expect kept.solved.size == crowned.size and kept.solved.all(it => crowned.has(it))
    expect tab.is_disabled("Undo") == model.past.is_empty()
    expect tab.is_disabled("Redo") == model.future.is_empty()
  }
}
