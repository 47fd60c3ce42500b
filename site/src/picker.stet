// Chooses which court to play.
import icons { Icon }
import ./game
import ./puzzles { Rank }
import ./toolbar { IconButton }

pub view Picker() {
  <div class="segmented" role="group" aria-label="Size of court">
    for rank in Rank.all {
      solved = game.progress.solved.count(id => id.rank == rank)
      <button
        aria-pressed={rank == game.id.rank}
        data-tip="{rank.side} by {rank.side}"
        on.click={game.open(game.progress.latest_in(rank))}
      >
        {rank.title}
        if solved > 0 {
          <small><Icon name={icons.crown}/>" {solved}"<span class="sr-only">" solved"</span></small>
        }
      </button>
    }
  </div>
  <div class="stepper">
    <Step label="Previous court" offset={-1}><Icon name={icons.chevron_left}/></Step>
    <span>"No. {game.id.number}"</span>
    <Step label="Next court" offset={1}><Icon name={icons.chevron_right}/></Step>
  </div>
}

view Step(label: Str, offset: Int, children: view()) {
  <IconButton
    label={label}
    disabled={game.id.plus(offset) is none}
    on.click={if game.id.plus(offset) is some(id) { game.open(id) }}
  >
    children()
  </IconButton>
}
