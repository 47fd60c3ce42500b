// The panel that talks to the player.
import ./address
import ./game
import ./herald { proclamation, troubles }
import ./hinting
import ./hints { Hint }
import ./moves
import ./wording { headline }

pub view Counsel() {
  problems = troubles(game.seats)

  <section id="counsel" aria-label="Counsel" aria-live="polite" class.solved={game.is_solved}>
    if game.is_solved {
      <Victory/>
    } else if hinting.hint is some(hint) {
      <Advice hint={hint}/>
    } else if problems.is_empty() {
      <Rules/>
    } else {
      <h2 class="trouble">"Trouble at court"</h2>
      <ul class="troubles">
        for problem in problems { <li>{problem}</li> }
      </ul>
    }
  </section>
}

view Rules() {
  <h2>"Who backs whom?"</h2>
  <ul>
    <li>
      <b>"Every courtier backs one neighbor."</b> " Drag from one to the next to draw an arrow."
    </li>
    <li>
      <b>"A number is a whole following:"</b>
      " everyone whose arrows lead to that person, however many steps it takes."
    </li>
    <li><b>"Every chain ends at a throne."</b></li>
  </ul>
}

// The buttons come before the reasons, which may run on below a phone's screen.
view Advice(hint: Hint) {
  <h2>{headline(game.court, hint)}</h2>
  <div class="row">
    <button class="primary" on.click={moves.follow_hint()}>
      match hint.advice {
        _ if hint.blames == :firm => "Take back and rub it out"
        _ if hint.blames == :premise => "Rule it out"
        :wrong_arrow | :wrong_cross => "Rub it out"
        :must_back => "Draw the arrow"
        :cannot_back => "Draw the cross"
      }
    </button>
    <button class="ghost" on.click={hinting.dismiss()}>"Dismiss"</button>
  </div>
  for index, rebuttal in hinting.rebuttals key index {
    <button
      class="plain objection"
      aria-pressed={index == hinting.chosen_rebuttal}
      on.click={hinting.choose_rebuttal(index)}
    >
      if hint.advice == :must_back { <b>"{rebuttal.question} "</b> }
      {rebuttal.words}
    </button>
  }
}

view Victory() {
  <h2>"The court is settled!"</h2>
  <p>{proclamation(game.seats)}</p>
  if address.court_id.plus(1) is some(next) {
    <button class="primary" on.click={moves.open(next)}>
      "On to {next.rank.title} {next.number}"
    </button>
  }
}
