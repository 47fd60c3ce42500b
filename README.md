# Who Holds Up the Throne

A logic puzzle for the browser. Three rivals sit on thrones in a grid of courtiers. Every courtier
backs one neighbor, and a number gives that person's whole following: followers, followers of
followers, and so on, but not the person who wears it. Work out every arrow, and each throne rises
on the courtiers whose support reaches it.

- Drag from a courtier to a neighbor above, below, left or right, or tap beside them. One drag can
  draw a whole chain, and a drag out of a throne points everyone back at it.
- A pinch zooms, on the board as elsewhere. A second finger, on the board or off it, cancels any drag
  under way, though it leaves a hint open. Nothing is then drawn until every finger has lifted, and
  Undo gains no step. One finger draws, zoomed or not.
- Rule a loyalty out with **Cross out**. The right button or Shift makes the pointer use whichever
  tool isn't chosen. A faint preview shows the mark that a click would make, if any.
- Point at someone, or move the keyboard's cursor to them, to see their name and their following.
- **Hint** points out a mistake if there is one. Otherwise it gives an easy next step, with a reason
  against each other way. Ways that have the same reason share it ("Why not Petra or Yolande?").
  Choose a reason to see each of its ways on the board, with everyone whom it concerns. In the rare
  case that those ways have different stars, it shows them all, and says so.
- If no number beyond a way could take the support, the reason names and tags whoever would be
  overfilled by the fewest, or the first in reading order on a tie. It gives their space and the
  fewest who would arrive, and stars those picked up on the way, with their followers. It says if a
  figure counts followers who are only promised, and if other numbers can't take the support either.
  Only the first number on each route counts, and no route may close a circle. If that leaves none,
  it says that the support could never reach a throne.
- **Start over** asks first, naming the court, with the focus on Cancel. Agreeing clears the marks and
  any supposition, as one step for Undo.
- For half a second after a tap or click closes a dialog, a press within 30 pixels of it makes no
  mark, and presses no button on the page. So a double tap doesn't go through to what was behind. A
  later press, one elsewhere, and the keys work as usual.
- Solving a court wins its crown, which stays through Undo, Start over or a replay, and counts once.
  A crowned court reopens as it was left: solved, blank or half played.
- There are four sizes, from 4 by 4 to 7 by 7, with as many courts as you like. Your marks are kept
  in the browser, and the address is a link to the court. Press `?` for the keys.
- A link becomes your place only once you make a mark or suppose there, so a friend's link doesn't
  lose your place. Until then, its size's button goes back to the last court that you chose.
- With fonts from 16 to 24, in any window from 320 by 200 CSS pixels, the board is at least 180 wide,
  and can be scrolled wholly into view. Nothing lies over it or its tools.
- The board shrinks as far as that to share the first screen with its tools. Where they still don't
  fit, as with large text or a high zoom, the page scrolls. On a phone that's on its side, the tools
  are beside the board, which stays put as the panels scroll.
- With the usual font, at 1280 by 800, 390 by 800 and 844 by 390, the first screen also has a
  supposition's sentence and endings, and a hint's headline and buttons. Unless the page is scrolled,
  the board doesn't move as they come and go.
- From a press to its release, the board stays still on the screen, however the page is scrolled and
  whatever comes or goes around it. After the release it can settle, as when a hint has gone from a
  page that was scrolled down to read it.
- In high contrast, a hint's chosen reason has the theme's highlight. So that every word can be read,
  a disabled button isn't faded, and a hint dims the board less.
- If a save can't be read, the page starts afresh, and says so until the notice is dismissed. The old
  text is set aside under `progress.unread`, and the next save replaces the original.

It's written in Stet, whose pages are experimental. It has only been tried in Chromium.

    stet run --watch    # serves the page
    stet test --scripts # needs Node 22.15 or later, and Chromium
    stet prove
    stet release        # writes the site to site/dist

## Supposing

- **Suppose** (S) opens a supposition on an unsolved court, one at a time. The marks then standing
  are *firm*. Draw as usual, even over those. Any other mark is *supposed*, and is drawn hollow. A
  firm mark that's rubbed out and drawn again is still firm. Counts, thrones, circles and warnings
  judge the board as shown. Its frame is striped while a supposition is open.
- While there's no *premise*, the next supposed arrow that's drawn becomes it, until it's rubbed out
  or replaced. It lies on a bright disc. A drag draws its arrows in the order that the pointer goes,
  and going over an arrow that's there already doesn't draw it.
- **Keep** (K) makes the board firm as it's shown. **Take back** (T) restores the firm marks, and no
  others. **Rule out** (R) takes back, and then crosses out the premise, right or wrong. An ending
  also ends a drag that's under way, whose marks count as part of the supposition.
- Opening and each ending are one step for Undo. A move that solves the court keeps the supposition
  in the same step. A supposition is saved with its court, even if it's empty.
- **Hint** judges the marks on the board, so not a firm one that's been rubbed out. Among mistakes,
  it names a firm mark first, and following it takes the supposition back and rubs that mark out.
  Next is the premise, which it rules out. Last is any other supposed mark, which it rubs out.

## Promises

- A courtier *brings* themselves, plus the larger of the number that they wear (0 if none) and all
  that their direct backers bring. A throne's *promise* is all that its direct backers bring, less
  its present following. It depends only on the arrows shown and the numbers worn.
- Under a throne's count, the hall says "10 more promised", or nothing if the promise is 0. A screen
  reader hears it with the count. It counts supposed arrows, and follows a drag before it's let go.
- While anything is promised, the line under the thrones splits the unsettled courtiers, as in
  "3 + 2 + 7 + 25 promised + 9 free = 46 courtiers". It leaves "free" out when there are none.
- Wrong arrows can promise more courtiers than are unsettled. The line still adds up, by counting
  only as many as there are: "2 + 2 + 3 + 6 of 8 promised = 13 courtiers".
- A promise raises no throne, and changes no count, shield, warning or hint. Nothing moves as these
  words come and go, and none is cut off in a window 360 wide.

## Limits

- Undo keeps 1,000 steps, and reaches back only until the page is reloaded or another court is opened.
- The letter keys need a Latin layout.
- A reason about room doesn't say why backing a starred courtier wouldn't fit.
- A browser that's killed may lose a minute of play, and two tabs that save in the same instant may
  lose a move.
- A tab that still runs the page from before suppositions sees only firm marks, and takes back every
  open supposition when it saves.
- "Too small" looks no further ahead than a way in. A following isn't called that while it has any,
  even one that would close a circle or overfill a number.
- On a phone, a count such as "21 of 20 too many" may take two lines, which makes the hall taller.
- The page pauses for a moment while a large court is made, and a circle's pulse keeps the browser
  a little busy.

## The rules it keeps

The rules below are **proved**, for every court and every set of marks. All of them stop short in the
same three places:

- **Saving.** Every move is saved, and the board is then read back from the save. That the marks and
  the supposition come back as they were is only tested, whether after a move, Undo, a reload or a
  change in another tab. A solved court comes back without its crosses.
- **Input and drawing.** Turning a drag or a key into moves, in the right order, is only tested. So
  is putting a rule's answer on the screen, as a picture or in words.
- **Finishing.** The proofs don't show that the page never hangs or stops with an error.

The rules are:

- **Every chain ends at a throne.** A court counts as solved exactly when every courtier's support
  reaches a throne and every number is true.
- **No court has a second answer,** whatever its size or number. That it has a first is checked
  each time that a court is made, and one that fails the check is never offered.
- **The followings add up.** The three thrones' followings and the unsettled courtiers always come to
  the number of courtiers. In a solved court, the thrones' followings alone do.
- **A promise follows the rule under "Promises",** even with circles on the board. It's never
  negative, and crosses make no difference to it. The line under the thrones has the right total
  promised, and adds up to the number of courtiers, counting no more promised than are unsettled.
- **While every arrow is right, nothing is promised that won't come.** A throne's following and its
  promise never come to more than its number, and no more courtiers are promised than are unsettled.
- **Circles are found.** Someone counts as in a circle exactly when their own support comes back to
  them, however long the circle is, and then they hold up no throne.
- **A following is never called too small while it can grow.** It's called that exactly when it's
  short and no other undecided courtier has an uncrossed way into it. No more arrows can then enlarge
  it, unless a mark is rubbed out or replaced. The page doesn't look further ahead than that, since
  that would do the player's deducing.
- **A hint's advice is right.** If any mark on the board disagrees with the answer, the hint points
  one out, and it calls nothing else a mistake. An arrow that it advises is in the answer, and a way
  that it rules out isn't. Following it changes that mark, and never to a mistake. Its reasons are
  only tested, and so is that it always has a next step to give.
- **In a supposition, a hint says truly which kind of mark is wrong.** It names a firm mistake on the
  board first, then a wrong premise, and then any other supposed mistake. If following it ends the
  supposition, no new mistake becomes firm, and no firm mark that's right is lost. The order among
  mistakes of one kind is only tested.
- **Take back restores the firm marks,** which are those that stood when the supposition opened,
  whatever was drawn or rubbed out since. Keep changes no mark. Rule out gives the firm marks with the
  premise crossed out, and costs no firm arrow.
- **A mark counts as supposed exactly when it isn't among the firm ones.** The premise is always a
  supposed arrow on the board, and stays the premise for as long as it's there. While there's none,
  the next new supposed arrow becomes it. A solved court is never saved or opened with a supposition.
- **The mark that's asked for is made,** unless it's on a rival or toward a wall, or the court is
  already solved. It replaces the other kind of mark on that side, an arrow replaces the old arrow,
  and nothing else changes. Rivals back nobody, and no arrow goes through a wall or along a way
  that's crossed out.
- **What the page works out about each person is true:** their marks, number, following and colors,
  whether their number is met, which throne they hold up, and whether they're in a circle or have
  nobody left to back. So is who stands under each throne. None of it depends on which marks are
  supposed.
- **Each supporter raises a throne** by at least a hundredth of the height of the hall's picture, even
  past its number, and nothing else moves it. No throne, nor the line that marks its number, goes
  above a fixed height. The proof is for thrones whose numbers are from 2 to 49. It's only tested that
  they all are, and that a throne at that height is in the picture.
- **Saving marks or opening a court never takes a crown away.** Saving adds one exactly when the
  court is solved and has none yet. That each tab starts from the newest save is only tested. A crown
  can still go if the save itself is lost or can't be read, as when the browser is killed.
- **Start over runs only after a yes** to a question, from anywhere on the page. What the question
  says, and where the focus starts, is only tested.

These are **only tested**:

- Hints are enough to finish a court, from blank, from scribbles or from a supposition.
- Every figure and statement in a hint's reason is true of the board, and it tags those whom it names
  and lights those whom it counts. A slow model checks each sentence, as hints solve 20 courts, and
  on random half-played ones. Each kind of advice and of reason is also read back from the page.
  No hint gives a reason twice, and a shared one shows all that each of its ways would.
- Making a court comes to an end. It's done in the browser, and the largest takes a moment.
- All that's drawn or said, including what a screen reader hears, and that a circle lights up and a
  throne rises at once, even in the middle of a drag. Scribbled boards of each size are read back from
  the page. No name tag lies over a mark or a number, and no mark, frame, outline or cursor touches a
  count.
- The preview is the mark that a click then draws, with either tool, and with Shift or without.
- The board and its tools are on the first screen, in 48 windows from 360 by 360 to 1280 by 800,
  with a mouse or a touch screen, but for three where crowns and large buttons leave no room. So are
  a supposition and the top of a hint, in the three windows above, and the board stays put as they
  come and go.
- With fonts of 16, 20 and 24, in 48 windows from 320 by 200, the board is at least 180 wide. It and
  its tools can be scrolled into view, nothing covers them, and the page doesn't scroll sideways.
- The board is still under a drag, which makes the same marks however far the page is scrolled. A
  script tries that in five windows, as hints, suppositions, crowns and notices come and go.
- A pinch zooms. Two or three fingers make no mark, wherever they land and whichever lifts first.
- A double tap on a dialog's button does what one tap does, in four windows.
- Promises follow a drag, a supposition and a reload, and change no shield, height or warning. In
  six windows from 360 to 1280 wide, their words fit, and nothing moves as they come.
- A damaged save is reported and set aside, whether it's there at the start or arrives later.
- The colors. A circle is red and orange, and pulses unless motion is reduced. Each house has its
  own, and a shield turns gold or red. The keyboard's cursor shows through a hint. Supposed marks
  are hollow, and the premise stands out. A script reads these from the built site's pixels.
- With forced colors, light or dark, each word stands out from what's behind it, in every panel and
  dialog, and the chosen reason stands out from the others. That's read from the pixels too.
- The pointer, the keys, Undo and saving, with one tab or two. A quick drag fills in the cells that
  it skips, and a slow one marks only those that it has been over. No drag or drawing key changes a
  solved court, though Undo and Start over do. A move starts from the newest marks that any tab has
  saved, and loses no crown. Another tab takes Undo away only by changing the same court.
- Supposing in two tabs by turns, with hints, Undo, reloads and changes of court, matches a plain
  model. The page judges the same marks alike before and after Keep.

As a check on the proof that there's one answer, a search that shares no code with deduction looks
for a second in 12 courts of each size.

## The code

It's all in site/src, apart from the scripts in site/test.

| For | Files |
|-|-|
| The rules and their proofs | grid, chains, court, position, attempt, verdict, proofs/chain_facts, proofs/verdict_facts |
| What each throne is promised, and its proof | promises, proofs/promise_facts |
| Deduction, and making courts | survey, room, objections, hints, proofs/hint_facts, puzzles |
| The proof that deduction loses no answer, in reading order | proofs/tallies, answers, surveys, rooms, inquiries |
| Words, and their figures | names, wording, overflows, evidence, rebuttals, seats, heights, herald |
| Input and state | presses, stray_presses, strokes, hold, keys, tools, progress, saves, address, game, moves, history, hinting |
| Views | app, board, marks, spotlight, figures, hall, counsel, supposing, toolbar, picker, help |

Links and saves name a court by its size and number, so a change to deduction or to how courts are
made changes what they refer to. Tests pin ten courts of each size, and the steps that hints advise
in them, to give warning of that.

The page uses Stet's look, icons, dialog, tooltips, shortcuts and extra/undo. It leaves out tabs,
since a size is one half of choosing a court and not a panel of its own, and toasts, since a hint, a
warning or a supposition has to stay for as long as it's true, and on a phone a toast covers the
board or its tools.
