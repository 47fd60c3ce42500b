// Keeps from the page the presses that aren't meant as moves. It hears each one before any handler.
import browser
import page
import ./game

// A press that's this close to the tap which closed a dialog is the rest of a double tap.
const double_tap_ms = 500.0
const double_tap_pixels = 30.0

data Tap { x: F64, y: F64, ms: F64 }

fn tap_of(event: browser.PointerEvent) -> Tap {
  Tap { x: event.client_x, y: event.client_y, ms: event.time_stamp }
}

fn Tap.repeats(self, first: Tap) -> Bool {
  @ms - first.ms <= double_tap_ms and (@x - first.x).hypot(@y - first.y) <= double_tap_pixels
}

// The last tap in a dialog. If no dialog is open now, it's the one that closed it.
var closing_tap: Tap? = none
var ignores_click = false

task screen_presses {
  document.on_pointerdown(event => screen_press(event), capture: true)
  document.on_click(event => screen_click(event), capture: true)

  // A key may close the dialog, and then no tap did.
  document.on_keydown(_ => if has_dialog() { @closing_tap = none }, capture: true)
}

fn screen_press(event: browser.PointerEvent) {
  // The browser calls a finger primary only if no other was down when it landed.
  is_extra_finger = event.pointer_type == "touch" and not event.is_primary
  is_repeat = @closing_tap is some(first) and tap_of(event).repeats(first) and not has_dialog()
  if is_extra_finger { game.drop_stroke() }
  if is_extra_finger or is_repeat { event.stop_propagation() }

  // A finger's click comes after the board has settled, when a button may be in its place.
  is_on_board = event.target?.as<Element>()?.closest("#board") is not none
  @ignores_click = is_repeat or is_on_board
}

fn screen_click(event: browser.PointerEvent) {
  is_from_key = event.detail == 0
  if is_from_key { return }
  if @ignores_click { event.stop_propagation() }
  @ignores_click = false
  if has_dialog() { @closing_tap = tap_of(event) }
}

fn has_dialog() -> Bool { page.exists("dialog[open]") }
