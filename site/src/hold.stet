// Keeps the board still on the screen from a press until its release. Otherwise whatever moved it,
// such as a hint that goes from a scrolled page, would drag the pointer across it.
import browser
import page { Rect }

// Where things were at the press.
data Hold { pointer: Int, board: Rect, panels: Rect }

var current: Hold? = none

// The panels mustn't shrink below this, or the page would be scrolled back behind the board.
pub live panels_height = @current?.panels.height else 0.0

pub fn begin(pointer: Int) {
  board = page.rect(".pin") else panic("the board is always drawn")
  panels = page.rect(".panels") else panic("the panels are always drawn")

  // When zoomed, a browser may measure from one corner and pin from another.
  corner = page.rect(".corner") else panic("the corner is always drawn")
  pinned = Rect { ..board, x: board.x - corner.x, y: board.y - corner.y }
  @current = Hold { pointer, board: pinned, panels }
}

// The board itself would miss a release that came after a dialog or another court had opened.
task end_on_release {
  document.on_pointerup(event => end(event.pointer_id))
  document.on_pointercancel(event => end(event.pointer_id))
}

fn end(pointer: Int) {
  if @current?.pointer == pointer { @current = none }
}

pub view Pinned(children: view()) {
  box = @current?.board else Rect { x: 0.0, y: 0.0, width: 0.0, height: 0.0 }

  <div class="corner"></div>
  <div
    class="pin"
    class.held={@current is not none}
    style.--x="{box.x}px"
    style.--y="{box.y}px"
    style.--width="{box.width}px"
    style.--height="{box.height}px"
  >
    children()
  </div>
}
