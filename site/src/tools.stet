// Whether the player is drawing arrows or crosses.
import ./strokes { Tool }

pub var chosen = Tool.arrow
var is_shift_held = false

// Shift switches only the pointer's tool, since with an arrow key it means to draw.
pub live for_pointer = if @is_shift_held { @chosen.other() } else { @chosen }

pub fn choose(tool: Tool) { @chosen = tool }

pub fn note_shift(is_held: Bool) { @is_shift_held = is_held }
