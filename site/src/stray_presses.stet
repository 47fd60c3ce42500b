// Keeps from the page three kinds of press that aren't meant as moves. Each has its own listeners
// on the document, which hear every press before any handler does, even one that another has
// stopped.
import browser
import page
import ./presses

// The listeners last as long as the task that calls this.
pub fn keep_out() {
  keep_out_extra_fingers()
  keep_out_double_taps()
  keep_out_late_clicks()
}

// A second finger, on the board or off it, makes a pinch of any drag that's under way.
fn keep_out_extra_fingers() {
  document.on_pointerdown(event => screen_finger(event), capture: true)
}

fn screen_finger(event: browser.PointerEvent) {
  // The browser calls a finger primary only if no other was down when it landed.
  if event.pointer_type != "touch" or event.is_primary { return }
  presses.cancel()
  event.stop_propagation()
}

// A press that's this close to the tap which closed a dialog is the rest of a double tap.
const double_tap_ms = 500.0
const double_tap_pixels = 30.0

data Tap { x: F64, y: F64, ms: F64 }

fn tap_of(event: browser.PointerEvent) -> Tap {
  Tap { x: event.client_x, y: event.client_y, ms: event.time_stamp }
}

fn Tap.repeats(self, first: Tap) -> Bool {
  @ms - first.ms <= double_tap_ms and (@x - first.x).hypot(@y - first.y) <= double_tap_pixels
}

// The last tap in a dialog. If no dialog is open now, it's the one that closed it.
var closing_tap: Tap? = none
var is_repeat = false

fn keep_out_double_taps() {
  document.on_pointerdown(event => screen_repeated_press(event), capture: true)
  document.on_click(event => screen_repeated_click(event), capture: true)

  // A key may close the dialog, and then no tap did.
  document.on_keydown(_ => if has_dialog() { @closing_tap = none }, capture: true)
}

fn screen_repeated_press(event: browser.PointerEvent) {
  @is_repeat = @closing_tap is some(first) and tap_of(event).repeats(first) and not has_dialog()
  if @is_repeat { event.stop_propagation() }
}

fn screen_repeated_click(event: browser.PointerEvent) {
  if is_from_key(event) { return }
  if @is_repeat { event.stop_propagation() }
  @is_repeat = false
  if has_dialog() { @closing_tap = tap_of(event) }
}

fn has_dialog() -> Bool { page.exists("dialog[open]") }

var began_on_board = false

// A finger's click comes after the board has settled, when a button may be in its place.
fn keep_out_late_clicks() {
  document.on_pointerdown(event => @began_on_board = is_on_board(event), capture: true)
  document.on_click(event => screen_late_click(event), capture: true)
}

fn is_on_board(event: browser.PointerEvent) -> Bool {
  event.target?.as<Element>()?.closest("#board") is not none
}

fn screen_late_click(event: browser.PointerEvent) {
  if is_from_key(event) { return }
  if @began_on_board { event.stop_propagation() }
  @began_on_board = false
}

fn is_from_key(click: browser.PointerEvent) -> Bool { click.detail == 0 }
