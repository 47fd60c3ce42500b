import icons { Icon }
import widgets/dialog
import ./address
import ./game
import ./hinting
import ./history
import ./moves
import ./tools

action ask_to_start_over() {
  skip if running

  cleared = if game.attempt.is_supposing() {
    "the supposition and every mark"
  } else {
    "every mark"
  }

  id = address.court_id
  is_agreed = await dialog.confirm(
    "Start {id.rank.title} No. {id.number} over?",
    detail: "This clears {cleared}. Undo can bring them back until you reload or open another court.",
    accept: "Clear the board",
    is_destructive: true,
  )
  if is_agreed { moves.start_over() }
}

pub view Toolbar() {
  <div class="toolbar">
    <div class="segmented" role="group" aria-label="What to draw">
      <button aria-pressed={tools.chosen == :arrow} on.click={tools.choose(:arrow)}>
        <Icon name={icons.arrow_big_right}/>"Arrow"
      </button>
      <button aria-pressed={tools.chosen == :cross} on.click={tools.choose(:cross)}>
        <Icon name={icons.x}/>"Cross out"
      </button>
    </div>
    <IconButton label="Undo" disabled={not history.can_undo} on.click={moves.undo()}>
      <Icon name={icons.undo_2}/>
    </IconButton>
    <IconButton label="Redo" disabled={not history.can_redo} on.click={moves.redo()}>
      <Icon name={icons.redo_2}/>
    </IconButton>
    <IconButton
      label="Start over"
      disabled={game.attempt.is_blank()}
      on.click={ask_to_start_over()}
    >
      <Icon name={icons.eraser}/>
    </IconButton>
    <button
      class="suppose"
      disabled={game.is_solved or game.attempt.is_supposing()}
      on.click={moves.suppose()}
    >
      <Icon name={icons.circle_dashed}/>"Suppose"
    </button>
    <button class="hint" disabled={game.is_solved} on.click={hinting.ask()}>
      <Icon name={icons.lightbulb}/>"Hint"
    </button>
  </div>
}

pub view IconButton(label: Str, children: view(), ...button) {
  <button class="ghost icon" aria-label={label} data-tip={label} ...>children()</button>
}
