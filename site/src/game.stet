// The court that's being played, and the moves that change it.
import router
import storage
import extra/undo { History }
import ./attempt { Attempt, Ending }
import ./hints { hint_for }
import ./position { Change, Position }
import ./progress { CourtId, Progress }
import ./puzzles { Puzzle }
import ./rebuttals { Rebuttal, rebuttals_of }
import ./seats { seats_of }
import ./strokes { Spot, Stroke, Tool }
import ./verdict

live saved = storage.slot("progress", Progress(), on.outside_change: forget_stale_history())
pub live progress = @saved.value
var last_set_aside: Text? = none
pub var shows_unreadable_notice = false

// The address says which court this is, so that a link to it can be sent to a friend.
pub var id = CourtId.parse(router.query("court") else "") else @progress.latest()

live answer = Puzzle(@id.rank, @id.number).answer
pub live attempt = @progress.restore(@id, @answer)
pub live position = @attempt.position

pub var history = History<Attempt>.new()
var last_saved_here: Attempt? = none
pub var tool = Tool.arrow
var is_shift_held = false
pub live pointer_tool = if @is_shift_held { @tool.other() } else { @tool }
pub var stroke: Stroke? = none

pub live court = @answer.court
pub live grid = @court.grid
pub live is_solved = verdict.is_solved(@position)

// The page shows a drag's marks, and judges them, before the pointer is let go. A key or another
// tab may solve the court meanwhile, and then the drag counts for nothing.
pub live shown_attempt = if @stroke is some(it) and it.is_drag() and not @is_solved {
  it.applied_to(@attempt)
} else {
  @attempt
}

pub live shown = @shown_attempt.position
pub live seats = seats_of(@shown)

// A hint is about one position, and goes away as soon as another is shown.
var hint_asked_at: Attempt? = none
pub var chosen_rebuttal = 0

pub live hint = if @hint_asked_at == @shown_attempt {
  hint_for(@shown_attempt, @answer)
} else {
  none
}

pub live rebuttals: List<Rebuttal> = if @hint is some(it) { rebuttals_of(@shown, it) } else { [] }

pub fn ask_for_hint() {
  @hint_asked_at = @attempt
  @chosen_rebuttal = 0
}

pub fn choose_rebuttal(index: Int) { @chosen_rebuttal = index }

pub fn dismiss_hint() { @hint_asked_at = none }

pub fn follow_hint() {
  advised = @hint else return
  catch_up()

  // If the hint has just gone, the supposition may not be the one that it was about.
  if @is_solved or (advised.ends_supposition() and @hint is none) { return }
  move_to(advised.followed(@attempt))
}

pub fn mark(cell: Int, change: Change) {
  catch_up()
  if @is_solved { return }
  var next = @attempt
  next.apply(cell, change)
  move_to(next)
}

pub fn suppose() {
  catch_up()
  if @is_solved { return }
  var next = @attempt
  next.suppose()
  move_to(next)
}

// A key can do this during a drag, whose marks then share the fate of the other supposed ones.
pub fn end_supposition(ending: Ending) {
  catch_up()
  var next = @shown_attempt
  if not next.can_end(ending) { return }
  next.end(ending)
  drop_stroke()
  move_to(next)
}

// A tab can miss another's save, so this comes before anything that would replace it.
fn catch_up() {
  @saved.read_again()
  if @saved.is_unreadable { set_aside_unreadable_save() }
}

// Every move comes through here, and is one step for Undo.
fn move_to(take next: Attempt) {
  if next == @attempt { return }
  @history.record(@attempt)
  save(next)
}

fn save(next: Attempt) {
  court_id = @id
  @saved.change(it => {
    it.note_opened(court_id)
    it.store(court_id, next)
  })

  @last_saved_here = @attempt
  dismiss_hint()
}

// Undo mustn't erase another tab's marks, but a save that leaves this court alone is no matter.
fn forget_stale_history() {
  if @last_saved_here != @attempt { @history.clear() }
}

task watch_for_unreadable_save {
  run while @saved.is_unreadable

  set_aside_unreadable_save()
}

fn set_aside_unreadable_save() {
  text = Storage.get(:local, "progress")
  if text == @last_set_aside { return }
  @last_set_aside = text

  // The slot makes this copy too, but not until the next save. If there's no room for it, the slot
  // leaves the text where it is.
  _ = Storage.set(:local, "progress.unread", text)
  @shows_unreadable_notice = true
}

pub fn dismiss_unreadable_notice() { @shows_unreadable_notice = false }

pub fn open(court_id: CourtId) {
  if court_id == @id { return }
  catch_up()
  cancel()
  @history.clear()
  @id = court_id
  @saved.change(it => it.note_opened(court_id))
}

task show_address {
  restart on @id

  router.replace("?court={@id.slug()}")
}

pub fn undo() {
  catch_up()
  var earlier = copy @attempt
  if @history.undo(edit earlier) { save(earlier) }
}

pub fn redo() {
  catch_up()
  var later = copy @attempt
  if @history.redo(edit later) { save(later) }
}

pub fn start_over() {
  catch_up()
  move_to(Attempt(Position(@court)))
}

pub fn choose_tool(chosen: Tool) { @tool = chosen }

pub fn note_shift(is_held: Bool) { @is_shift_held = is_held }

pub fn begin_stroke(take begun: Stroke) {
  if not @is_solved { @stroke = begun }
}

pub fn continue_stroke(pointer: Int, spot: Spot?) {
  var moved = @stroke else return
  if moved.pointer != pointer { return }
  moved.move_to(@court, spot)
  @stroke = moved
}

pub fn finish_stroke(pointer: Int) {
  finished = @stroke else return
  if finished.pointer != pointer { return }
  catch_up()
  if not @is_solved { move_to(finished.applied_to(@attempt)) }
  @stroke = none
}

pub fn drop_stroke() { @stroke = none }

pub fn cancel() {
  drop_stroke()
  dismiss_hint()
}
