# Reviews

## 2027-01-08, a second look, of 2e9f76a

This looked where the review below didn't, mostly at the browser's own settings. Two bugs were found.
The program is unchanged, so the bug below is still open too.

### Bug 1: in high contrast, a hint's chosen reason can't be read

**Input.** Turn on forced colors, which is what Windows' contrast themes do. Start Chromium with
`--force-high-contrast`, or emulate `forced-colors: active` in DevTools. Open a blank Manor No. 1 at
1280 by 800, press Hint, Draw the arrow, and Hint again.

**The right answer.** Under "Odo must back Hugh" it should say "Why not Maud? Hugh needs 3 followers
and has no room to grow elsewhere. That would leave only the starred courtier." SPEC.md says that hints
explain why, and README.md that they give a reason against each other way.

**What it did.** It showed an empty box, since the words were white on white. In a dark theme, a chosen
reason was black on near black, apart from its "Why not Odo?". The rest of the panel could be read.

The first reason starts out chosen, and choosing another hides that one instead, so a reason can never
be read while the board shows it. Where there's only one, there's no other to choose. That goes for 4
of the 13 hints that solve Manor No. 1, and 14 of the 47 that solve Empire No. 3.

### Bug 2: with large text or a high zoom, the board shrinks to nothing

**Input.** Set the browser's font size to 24 pixels (Chromium's "Very large"), and open Manor No. 1
in a window of 360 by 560 or 740 by 360, with touch. Or keep the usual font, and zoom to 400% in a
window of 1280 by 800.

**The right answer.** There's a board to play on. README.md says that in a window down to 360 high,
the whole board and its tools are in view together. A zoomed window is lower than that, so it may need
scrolling, but the board should still be there.

**What it did.** The title, the sizes and the tools were shown, and the board was 0 pixels wide.
Scrolling the zoomed page didn't bring it back. Short of that, it's too small to play on:

| Window | Setting | The board's width on the screen | With neither setting |
|-|-|-|-|
| 360 by 560, touch | Font of 24 | 0 | 298 |
| 740 by 360, touch | Font of 24 | 0 | 330 |
| 390 by 660, touch | Font of 24 | 115 | 357 |
| 1366 by 650 | Zoom of 300% | 117 | 492 |
| 1280 by 800 | Zoom of 400% | 0 | 642 |

Zooms of 200% and 250% were fine. With neither setting, at 360 by 360 with touch and 12 crowns in each
size, an Empire board is in view but 59 pixels wide.

### For the owner to decide

These were seen, and aren't counted as bugs.

- **Should a pinch on the board draw?** It doesn't zoom, and the second finger drags. In Empire No. 3
  after 23 hints, at 390 by 800, put a finger on Maud, then one on Odo, and spread them sideways. Odo's
  right arrow is replaced by a wrong one, with no warning. Undo is the way back.
- **Should a double tap go through a dialog?** At 390 by 800 in Manor No. 1, a double tap on "Clear the
  board" clears it, and then points Drogo right, so one Undo no longer brings the old marks back. It left
  a stray arrow in 8 of 24 pairs of window and court, and the help's "To court!" did in 4.
- **Should a reason say why backing a starred courtier doesn't help?** After 23 hints in Empire No. 3:
  "Why not Avice? Sybil needs 5 followers and has no room to grow elsewhere. That would leave only the
  4 starred courtiers." Avice is starred, so Wat looks like the fifth. The reason is true, since his
  party wouldn't fit that way, but it doesn't say so. In 300 Empire courts, 635 of the 14,135 reasons
  about room were of this kind.
- **Is 1,000 steps enough for Undo?** It stops there, though README.md and Start over's question name
  only a reload or another court as its limits.
- **Should the letter keys work on a keyboard that isn't Latin?** On a Russian layout, the S key did
  nothing. The buttons are still there.

### What else was tried, and held

All but the first were on the built site, in Chromium.

- Over 380,000 boards of right arrows and crosses, chosen at random and not in the hints' order, on the
  first 1,000 courts of each size. Each had a next hint, and the project's slow model faulted no reason.
- Storage blocked outright: the page says so, and plays on. A store that fills up and is then freed,
  with a second tab saving meanwhile, kept the crown that was won while it was full.
- A tab that was frozen, or brought back by the Back button, while another played the same court. It
  showed the newest marks, and its Undo erased none. Undo also brought back what another tab drew
  while Start over was asking.
- A save of 2,000 crowns and 300 begun Empire courts, where a hint and its move took under 0.1 seconds.
- The Tab order, keys after the focused button has gone, keys behind the help, and Caps Lock. What
  Chromium gives a screen reader has the premise, the reasons and the promise.
- A long press, a drag with the page's text selected, and a change of court or tool or a Suppose in the
  middle of a drag.

Touch, the keyboard's layout and the font size were emulated. Windows itself, other browsers, a real
phone and a real screen reader weren't tried.

## 2027-01-08, of 59c5e3b

One bug was found. The program is unchanged.

### Bug: on a scrolled page, the board jumps during a drag, which then spoils other arrows

**Input.** In a window of 1280 by 800, open a blank Empire No. 3. Press Suppose, follow 31 hints, and
press Hint again. It says "Agnes must back Odo", and its last reason runs off the screen. Scroll down
to read it. Then drag slowly, in a level line, from the middle of Agnes to the middle of Odo.

**The right answer.** Agnes backs Odo, and nothing else changes, which is what the same drag does
before scrolling. README.md says that in this window the board doesn't move as hints come and go,
and that a slow drag marks only those whom it has been over.

**What it did.** The hint went, and the board dropped 55 pixels while the button was still down. The
drag drew Agnes's arrow, and also replaced Odo's right arrow with a wrong one, up to Kenelm. The Duke
fell from "3 of 20" to "2 of 20". There was no warning, and the wrong arrow was still there after a
reload. Undo takes it back, if the player notices.

It was also seen in Empire No. 3 with no supposition, and in part with no hint:

| Window | Input | What it did |
|-|-|-|
| 1366 by 650, mouse | The same 31 hints, scroll and drag. | The same wrong arrow, now firm. |
| 1366 by 650, mouse | Follow 17 hints, press Hint, scroll down, and drag Cecily to the Bishop. | It drew no arrow. |
| 390 by 800, touch | Follow 9 hints, press Hint, scroll to the bottom, and drag Baldwin down to Rohese. | The board dropped 189 pixels. Baldwin was pointed up, and Edith's and Verity's right arrows were reversed. |
| 390 by 800, touch | In Manor No. 1, Drogo backs Hilda. Scroll to the bottom, and drag Hilda to Drogo. | The board dropped 99 pixels as the circle was announced. The marks came out right. |

Drawing each of that court's hinted arrows by hand, after scrolling, went wrong in 4 of 46 drags at
1280 by 800 while supposing, and in 6 of the 15 that were in reach at 390 by 800. None went wrong at
844 by 390.

### For the owner to decide

These aren't counted as bugs. README.md names the first four, and each was tried.

- **Is "6 of 8 promised" the line that you want?** When wrong arrows promise more courtiers than are
  unsettled, the line leaves the ticket's form so that it still adds up.
- **May a killed browser lose a crown without a word?** Killed 3 seconds after Manor No. 1 was solved,
  it came back with one arrow and no crown. The README's limit speaks only of "a minute of play".
- **May two tabs that save in the same instant lose a move?** They did in 10 tries of 10, even on
  different courts, and never when 50 ms apart. One player is unlikely to manage it.
- **May a tab of the old page erase suppositions?** Pressing Next court there took back another tab's
  supposition, on a different court, and neither tab said so.
- **Should solving a court erase its crosses?** It does, and Undo brings them back.
- **Should the line under the thrones be on a phone's first screen?** In the ticket's case 7, at 360
  by 800 with touch, it's whole, but it ends about 80 pixels below the screen.

### What else was tried, and held

All but the second were on the built site, in Chromium.

- 5,580 random drags, keys, endings, Undos and reloads on 93 courts of all sizes, against a separate
  model. Marks, premises, shields, circles, counts, promises and the line all matched, in the middle
  of a drag too. Hints then finished each of those courts.
- Hints solved 600 more courts from blank, and the project's slow model faulted none of their reasons.
- The ticket's case 7 in 180 windows, from 360 by 360 to 2560 by 1200. The hall kept its size, its
  words fit, and the board and its tools were in view.
- Links with bad numbers and with numbers up to 2^63, a save cut short, a full store (the page says
  that it can't save), and two tabs taking turns in one supposition.
- Letting go off the board, both buttons at once, the help opened during a drag, and a following whose
  only way in would close a circle. The slowest of 60 Empire courts opened in 0.4 seconds.

Other browsers, a real phone and a real screen reader weren't tried.
