import icons { Icon }
import widgets/dialog
import ./game

action ask_to_start_over() {
  skip if running

  cleared = if game.attempt.is_supposing() {
    "the supposition and every mark"
  } else {
    "every mark"
  }

  is_agreed = await dialog.confirm(
    "Start {game.id.rank.title} No. {game.id.number} over?",
    detail: "This clears {cleared}. Undo can bring them back until you reload or open another court.",
    accept: "Clear the board",
    is_destructive: true,
  )
  if is_agreed { game.start_over() }
}

pub view Toolbar() {
  <div class="toolbar">
    <div class="segmented" role="group" aria-label="What to draw">
      <button aria-pressed={game.tool == :arrow} on.click={game.choose_tool(:arrow)}>
        <Icon name={icons.arrow_big_right}/>"Arrow"
      </button>
      <button aria-pressed={game.tool == :cross} on.click={game.choose_tool(:cross)}>
        <Icon name={icons.x}/>"Cross out"
      </button>
    </div>
    <IconButton label="Undo" disabled={not game.history.can_undo()} on.click={game.undo()}>
      <Icon name={icons.undo_2}/>
    </IconButton>
    <IconButton label="Redo" disabled={not game.history.can_redo()} on.click={game.redo()}>
      <Icon name={icons.redo_2}/>
    </IconButton>
    <IconButton
      label="Start over"
      disabled={game.attempt.is_blank()}
      on.click={ask_to_start_over()}
    >
      <Icon name={icons.eraser}/>
    </IconButton>
    <button
      class="suppose"
      disabled={game.is_solved or game.attempt.is_supposing()}
      on.click={game.suppose()}
    >
      <Icon name={icons.circle_dashed}/>"Suppose"
    </button>
    <button class="hint" disabled={game.is_solved} on.click={game.ask_for_hint()}>
      <Icon name={icons.lightbulb}/>"Hint"
    </button>
  </div>
}

pub view IconButton(label: Str, children: view(), ...button) {
  <button class="ghost icon" aria-label={label} data-tip={label} ...>children()</button>
}
