import widgets/dialog { Dialog }
import widgets/shortcuts
import ./figures { Courtier, Monarch, Shield }
import ./keys

pub view Help(on.close) {
  <Dialog class="help" aria-label="How to play" on.close={on.close()}>
    <h2 tabindex="-1" autofocus>"How to play"</h2>
    <p>
      "Every courtier backs one neighbor: above, below, left or right. Every chain of arrows ends at a throne, so there are no circles."
    </p>
    <Example/>
    <p>
      "A number counts that person's followers, and their followers, and so on, but not the person who wears it. Someone with no number may have any following. Each court has one answer, and you never need to guess."
    </p>
    <ul>
      <li>
        <b>"To draw an arrow,"</b>
        " drag from a courtier to a neighbor, and keep going for a chain. Or tap beside them. Tap the arrow to remove it."
      </li>
      <li>
        <b>"To rule a loyalty out,"</b>
        " do the same with Cross out chosen, or with the right button or Shift."
      </li>
      <li>
        <b>"To try an idea,"</b>
        " press Suppose and draw as usual. The marks that you had are firm. New ones are only supposed, and are hollow, and the first arrow is your premise. Then Keep makes them firm, Take back restores the firm marks, and Rule out takes back and crosses out the premise."
      </li>
      <li>
        <b>"A shield turns gold"</b>
        " when its number is met, and red when its following is too large, or too small with no way left to grow."
      </li>
      <li>
        <b>"A throne is promised"</b>
        " the followers who are still to come, going by the numbers that its supporters wear."
      </li>
    </ul>
    <details>
      <summary>"Keys"</summary>
      <h3>"On the board"</h3>
      <shortcuts.Sheet commands={keys.board_keys}/>
      <h3>"Anywhere"</h3>
      <shortcuts.Sheet commands={keys.page_keys}/>
    </details>
    <button class="primary" on.click={on.close()}>"To court!"</button>
  </Dialog>
}

view Example() {
  <svg
    class="queen"
    viewBox="-50 -50 400 100"
    role="img"
    aria-label="Three courtiers in a chain wear 0, 1 and 2, and the Queen at its end wears 3."
  >
    for place in 0..4 {
      <g transform="translate({place * 100} 0)">
        if place == 3 {
          <Monarch rival={:queen} is_pleased/>
        } else {
          <Courtier role={place} gaze={:right}/>
          <path d="M33-4H50V-11L65 0 50 11V4H33Z"/>
        }
        <Shield number={place} standing={:met}/>
      </g>
    }
  </svg>
}
