# Reviews

## 2027-01-08, of 59c5e3b

One bug was found. The program is unchanged.

### Bug: on a scrolled page, the board jumps during a drag, which then spoils other arrows

**Input.** In a window of 1280 by 800, open a blank Empire No. 3. Press Suppose, follow 31 hints, and
press Hint again. It says "Agnes must back Odo", and its last reason runs off the screen. Scroll down
to read it. Then drag slowly, in a level line, from the middle of Agnes to the middle of Odo.

**The right answer.** Agnes backs Odo, and nothing else changes, which is what the same drag does
before scrolling. README.md says that in this window the board doesn't move as hints come and go,
and that a slow drag marks only those whom it has been over.

**What it did.** The hint went, and the board dropped 55 pixels while the button was still down. The
drag drew Agnes's arrow, and also replaced Odo's right arrow with a wrong one, up to Kenelm. The Duke
fell from "3 of 20" to "2 of 20". There was no warning, and the wrong arrow was still there after a
reload. Undo takes it back, if the player notices.

It was also seen in Empire No. 3 with no supposition, and in part with no hint:

| Window | Input | What it did |
|-|-|-|
| 1366 by 650, mouse | The same 31 hints, scroll and drag. | The same wrong arrow, now firm. |
| 1366 by 650, mouse | Follow 17 hints, press Hint, scroll down, and drag Cecily to the Bishop. | It drew no arrow. |
| 390 by 800, touch | Follow 9 hints, press Hint, scroll to the bottom, and drag Baldwin down to Rohese. | The board dropped 189 pixels. Baldwin was pointed up, and Edith's and Verity's right arrows were reversed. |
| 390 by 800, touch | In Manor No. 1, Drogo backs Hilda. Scroll to the bottom, and drag Hilda to Drogo. | The board dropped 99 pixels as the circle was announced. The marks came out right. |

Drawing each of that court's hinted arrows by hand, after scrolling, went wrong in 4 of 46 drags at
1280 by 800 while supposing, and in 6 of the 15 that were in reach at 390 by 800. None went wrong at
844 by 390.

### For the owner to decide

These aren't counted as bugs. README.md names the first four, and each was tried.

- **Is "6 of 8 promised" the line that you want?** When wrong arrows promise more courtiers than are
  unsettled, the line leaves the ticket's form so that it still adds up.
- **May a killed browser lose a crown without a word?** Killed 3 seconds after Manor No. 1 was solved,
  it came back with one arrow and no crown. The README's limit speaks only of "a minute of play".
- **May two tabs that save in the same instant lose a move?** They did in 10 tries of 10, even on
  different courts, and never when 50 ms apart. One player is unlikely to manage it.
- **May a tab of the old page erase suppositions?** Pressing Next court there took back another tab's
  supposition, on a different court, and neither tab said so.
- **Should solving a court erase its crosses?** It does, and Undo brings them back.
- **Should the line under the thrones be on a phone's first screen?** In the ticket's case 7, at 360
  by 800 with touch, it's whole, but it ends about 80 pixels below the screen.

### What else was tried, and held

All but the second were on the built site, in Chromium.

- 5,580 random drags, keys, endings, Undos and reloads on 93 courts of all sizes, against a separate
  model. Marks, premises, shields, circles, counts, promises and the line all matched, in the middle
  of a drag too. Hints then finished each of those courts.
- Hints solved 600 more courts from blank, and the project's slow model faulted none of their reasons.
- The ticket's case 7 in 180 windows, from 360 by 360 to 2560 by 1200. The hall kept its size, its
  words fit, and the board and its tools were in view.
- Links with bad numbers and with numbers up to 2^63, a save cut short, a full store (the page says
  that it can't save), and two tabs taking turns in one supposition.
- Letting go off the board, both buttons at once, the help opened during a drag, and a following whose
  only way in would close a circle. The slowest of 60 Empire courts opened in 0.4 seconds.

Other browsers, a real phone and a real screen reader weren't tried.
