// Keeps from the page the presses that aren't meant as moves. It hears each one before any handler.
import browser
import ./game

task screen_presses {
  document.on_pointerdown(event => screen_press(event), capture: true)
}

fn screen_press(event: browser.PointerEvent) {
  // The browser calls a finger primary only if no other was down when it landed.
  if event.pointer_type == "touch" and not event.is_primary {
    game.drop_stroke()
    event.stop_propagation()
  }
}
