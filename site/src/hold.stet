// Keeps the board still on the screen from a press until its release. Otherwise whatever moved it,
// such as a hint that goes from a scrolled page, would drag the pointer across it. The page
// has to draw one `Pinned` and one `KeepsHeight`, and nothing else is measured here.
import browser
import page { Rect }

// Where things were at the press.
data Hold { pointer: Int, board: Rect, kept_height: F64 }

var current: Hold? = none

pub fn begin(pointer: Int) {
  board = page.rect(".pin") else panic("the board is always drawn")
  kept = page.rect(".keeps-height") else panic("what keeps its height is always drawn")

  // When zoomed, a browser may measure from one corner and pin from another.
  corner = page.rect(".corner") else panic("the corner is always drawn")
  pinned = Rect { ..board, x: board.x - corner.x, y: board.y - corner.y }
  @current = Hold { pointer, board: pinned, kept_height: kept.height }
}

// The board itself would miss a release that came after a dialog or another court had opened.
task end_on_release {
  document.on_pointerup(event => end(event.pointer_id))
  document.on_pointercancel(event => end(event.pointer_id))
}

fn end(pointer: Int) {
  if @current?.pointer == pointer { @current = none }
}

pub view Pinned(children: view()) {
  box = @current?.board else Rect { x: 0.0, y: 0.0, width: 0.0, height: 0.0 }

  <div class="corner"></div>
  <div
    class="pin"
    class.held={@current is not none}
    style.--x="{box.x}px"
    style.--y="{box.y}px"
    style.--width="{box.width}px"
    style.--height="{box.height}px"
  >
    children()
  </div>
}

// For what lengthens the page. If that shrank, the page would be scrolled back behind the board.
pub view KeepsHeight(children: view(), ...div) {
  <div class="keeps-height" style.min-height="{@current?.kept_height else 0.0}px" ...>
    children()
  </div>
}
