// The keyboard. The lists here feed both the listeners and the help sheet. They're live values,
// since the claim in app.stet can't be proved if they're constants.
import widgets/shortcuts { Command }
import ./attempt { Ending }
import ./grid { Direction }

pub type BoardKey = move(Direction) | draw(Direction) | clear
pub type PageKey = switch_tool | hint | suppose | end(Ending) | undo | redo | cancel | help

// These work only while the board has the focus, so that the arrows can still scroll the page.
pub live board_keys: List<Command<BoardKey>> = [
  Command { id: :move(:up), label: "Move up", keys: "up" },
  Command { id: :draw(:up), label: "Draw up", keys: "shift+up" },
  Command { id: :move(:down), label: "Move down", keys: "down" },
  Command { id: :draw(:down), label: "Draw down", keys: "shift+down" },
  Command { id: :move(:left), label: "Move left", keys: "left" },
  Command { id: :draw(:left), label: "Draw left", keys: "shift+left" },
  Command { id: :move(:right), label: "Move right", keys: "right" },
  Command { id: :draw(:right), label: "Draw right", keys: "shift+right" },
  Command { id: :clear, label: "Clear a courtier", keys: "backspace" },
]

pub live page_keys: List<Command<PageKey>> = [
  Command { id: :switch_tool, label: "Arrow or cross", keys: "x" },
  Command { id: :hint, label: "Hint", keys: "h" },
  Command { id: :suppose, label: "Suppose", keys: "s" },
  Command { id: :end(:keep), label: "Keep", keys: "k" },
  Command { id: :end(:take_back), label: "Take back", keys: "t" },
  Command { id: :end(:rule_out), label: "Rule out", keys: "r" },
  Command { id: :undo, label: "Undo", keys: "mod+z" },
  Command { id: :redo, label: "Redo", keys: "mod+shift+z" },
  Command { id: :cancel, label: "Cancel a drag or hint", keys: "escape" },
  Command { id: :help, label: "How to play", keys: "?" },
]
