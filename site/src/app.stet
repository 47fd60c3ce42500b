import icons { Icon }
import widgets/dialog
import widgets/shortcuts { Listener }
import widgets/tooltips
import ./address
import ./board { Board }
import ./counsel { Counsel }
import ./game
import ./hall { Hall }
import ./help { Help }
import ./hinting
import ./hold { KeepsHeight, Pinned }
import ./keys { PageKey }
import ./moves
import ./picker { Picker }
import ./saves
import ./stray_presses
import ./supposing { Supposing }
import ./toolbar { IconButton, Toolbar }
import ./tools

// No button or key starts a court over until the player has agreed.
claim before moves.start_over() { dialog.confirm returned true }

task screen_presses { stray_presses.keep_out() }

view Page() {
  var listener = Listener()
  var shows_help = false

  fn run(key: PageKey) {
    match key {
      :switch_tool => tools.choose(tools.chosen.other())
      :hint => hinting.ask()
      :suppose => moves.suppose()
      :end(ending) => moves.end_supposition(ending)
      :undo => moves.undo()
      :redo => moves.redo()
      :cancel => moves.cancel_drag_and_hint()
      :help => @shows_help = true
    }
  }

  // On a phone, only one panel fits under the board.
  has_urgent_counsel = game.position.is_blank() or hinting.hint is not none or game.is_solved

  <main
    class="dark"
    on.keydown={
      tools.note_shift(event.shift)
      if @listener.press(event, keys.page_keys) is some(key) { run(key) }
    }
    on.keyup={tools.note_shift(event.shift)}
  >
    <header>
      <h1>"Who Holds Up the Throne"</h1>
      <div class="courts"><Picker/></div>
      <IconButton label="How to play" on.click={@shows_help = true}>
        <Icon name={icons.circle_question_mark}/>
      </IconButton>
    </header>
    <div class="floor">
      <div class="board"><Pinned><Board key={address.court_id.slug()}/></Pinned></div>
      <div class="tools">
        <Toolbar/>
        if saves.shows_unreadable_notice { <UnreadableNotice/> }
      </div>
    </div>
    <KeepsHeight class="panels">
      <Supposing/>
      <div class="counsel" class.urgent={has_urgent_counsel}><Counsel/></div>
      <div class="thrones"><Hall/></div>
    </KeepsHeight>
    if @shows_help { <Help on.close={@shows_help = false}/> }
    <dialog.ConfirmDialog/>
    <tooltips.Tooltips/>
  </main>
}

view UnreadableNotice() {
  <div class="notice">
    <p role="alert">
      "Your progress couldn't be read. The old save has been set aside, and you're starting afresh."
    </p>
    <IconButton label="Dismiss the notice" on.click={saves.dismiss_unreadable_notice()}>
      <Icon name={icons.x}/>
    </IconButton>
  </div>
}
