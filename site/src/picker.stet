// Chooses which court to play.
import icons { Icon }
import ./address
import ./moves
import ./puzzles { Rank }
import ./saves
import ./toolbar { IconButton }

pub view Picker() {
  <div class="segmented" role="group" aria-label="Size of court">
    for rank in Rank.all {
      solved = saves.progress.solved.count(id => id.rank == rank)
      <button
        aria-pressed={rank == address.court_id.rank}
        data-tip="{rank.side} by {rank.side}"
        on.click={moves.open(saves.progress.latest_in(rank))}
      >
        {rank.title}
        if solved > 0 {
          <small><Icon name={icons.crown}/>" {solved}"<span class="sr-only">" solved"</span></small>
        }
      </button>
    }
  </div>
  <div class="stepper">
    <Step label="Previous court" offset={-1}><Icon name={icons.chevron_left}/></Step>
    <span>"No. {address.court_id.number}"</span>
    <Step label="Next court" offset={1}><Icon name={icons.chevron_right}/></Step>
  </div>
}

view Step(label: Str, offset: Int, children: view()) {
  <IconButton
    label={label}
    disabled={address.court_id.plus(offset) is none}
    on.click={if address.court_id.plus(offset) is some(id) { moves.open(id) }}
  >
    children()
  </IconButton>
}
