# Who Holds Up the Throne

This is a logic puzzle for the browser. Three rivals sit on thrones in a grid of courtiers. Every
courtier backs one neighbor, above, below, left or right, and every chain of support ends at a
throne. A number gives its wearer's whole following: followers, followers of followers, and so on,
but not the wearer. You work out who backs whom, and each throne rises on the courtiers whose support
reaches it.

## Run it

You need Stet, and Node 22.15 or later. Run this in the project's top folder:

    stet run --watch

Then open http://127.0.0.1:8080. Stet's pages are experimental, and this one has only been tried in
Chromium.

## Play it

A first visit opens Manor No. 1. The page shows someone's name when you point at them.

    Odo 2     Maud       Piers      Edith
    Hugh 3    Sybil 0    Giles 0    Isolde
    Duke 5    Cecily 1   Bishop 2   Joan
    Wat       Queen 6    Drogo      Hilda 4

1. Hugh has three followers, which is too many for Odo or Sybil, so drag from Hugh down to the Duke.
   The Duke's throne rises, and under it the page says "1 of 5" and "3 more promised".
2. Press **Hint**. It says "Odo must back Hugh." Its reason is "Why not Maud? Hugh needs 3 followers
   and has no room to grow elsewhere. That would leave only the starred courtier."
3. Press **Draw the arrow**. The Duke now has "2 of 5" and "2 more promised".

Go on until the page says "The court is settled!" Use **Cross out** to rule a loyalty out, and
**Suppose** to try an idea that you can take back. Press `?` for the keys. There are four sizes, from
4 by 4 to 7 by 7, with as many courts as you like, and your marks are kept in the browser.

## What is proved

The proofs cover every court and every set of marks, but they all stop short in three places.

- **Saving.** Every move is saved, and the board is then read back from the save. That the marks and
  the supposition come back as they were is only tested, whether after a move, Undo, a reload or a
  change in another tab.
- **Input and drawing.** Turning a drag or a key into moves, in the right order, is only tested. So
  is putting a rule's answer on the screen, as a picture or in words.
- **Finishing.** The proofs don't show that the page never hangs or stops with an error.

Within those bounds, these are proved.

- **Every chain ends at a throne.** A court counts as solved exactly when every courtier's support
  reaches a throne and every number is true.
- **No court has a second answer.** That it has a first is checked each time that a court is made,
  and one that fails is never offered.
- **The followings add up.** The thrones' followings and the unsettled courtiers always come to the
  number of courtiers. In a solved court, the followings alone do.
- **Circles are found.** Someone counts as in a circle exactly when their own support comes back to
  them, and then they hold up no throne.
- **A following is never called too small while it can grow.** It's called that exactly when it's
  short and no other undecided courtier has an uncrossed way into it. No more arrows can then enlarge
  it, unless a mark is rubbed out or replaced.
- **The mark that's asked for is made,** unless it's on a rival or toward a wall, or the court is
  solved. It replaces the other kind of mark on that side, an arrow replaces the old arrow, and
  nothing else changes. Rivals back nobody, and no arrow goes through a wall or along a way
  that's crossed out.
- **What the page works out about each person is true,** whichever marks are supposed. That covers
  their marks, number, following and colors, whether their number is met, which throne they hold up
  and stand under, and whether they're in a circle or have nobody left to back.
- **Each supporter raises a throne** by at least a hundredth of the height of the hall's picture,
  even past its number, and nothing else moves it. No throne, nor the line for its number, goes above
  a fixed height. The proof is for thrones that wear 2 to 49. It's only tested that they all do, and
  that a throne at that height is in the picture.
- **A promise is the figure that "Promises" defines,** even with circles on the board. It's never
  negative, and crosses make no difference. The line under the thrones has the right total promised,
  and adds up, by counting no more than are unsettled. While every arrow is right, a throne's
  following and its promise together never pass its number, and no more courtiers are promised than
  are unsettled.
- **A hint's advice is right.** If any mark on the board disagrees with the answer, the hint points
  one out, and it calls nothing else a mistake. An arrow that it advises is in the answer, and a way
  that it rules out isn't. Following it changes that mark, and never to a mistake.
- **In a supposition, a hint says truly which kind of mark is wrong,** and takes the kinds in the
  order under "Hints". If following it ends the supposition, no new mistake becomes firm, and no firm
  mark that's right is lost.
- **Take back restores the firm marks,** whatever was drawn or rubbed out since. Keep changes no
  mark. Rule out gives the firm marks with the premise crossed out, and costs no firm arrow.
- **A mark counts as supposed exactly when it isn't among the firm ones.** The premise is a supposed
  arrow, and stays the premise for as long as it's on the board. While there's none, the next new
  supposed arrow becomes it. A solved court is never saved or opened with a supposition.
- **Saving marks or opening a court never takes a crown away.** Saving adds one exactly when the
  court is solved and has none yet. That each tab starts from the newest save is only tested.
- **Start over runs only after a yes** to a question, from anywhere on the page.

## What is only tested

The other rules in the next section are only tested, and so are these.

- Making a court comes to an end, and hints are enough to finish it, from blank, from scribbles or
  from a supposition.
- Every statement in a hint's reason is true of the board, and it tags those whom it names and lights
  those whom it counts. A slow model checks each sentence in 20 courts, and in random half-played ones.
- The page draws and says what the rules work out, including what a screen reader hears. Scribbled
  boards of each size are read back from it, and colors and contrast are read from its pixels.
- Random play in two tabs matches two plain models, one of moves and one of supposing.
- The layout holds in 48 windows from 360 by 360, and with three fonts in 48 more from 320 by 200.

As a check on the proof of one answer, a search that shares no code with deduction looks for a second
in 12 courts of each size.

## Rules and limits

### Drawing

- Drag from a courtier to a neighbor, or tap beside them. One drag can draw a chain, and a drag out
  of a throne points everyone back at it. A quick drag fills in the cells that it skips, and a slow
  one marks only those that it has been over.
- The right button or Shift makes the pointer use whichever tool isn't chosen. A faint preview shows
  the mark that a click would make, if any.
- No drag or drawing key changes a solved court, though Undo and Start over do.
- One finger draws, zoomed or not, and a pinch zooms. A second finger, on the board or off it, cancels
  a drag but leaves a hint open. Nothing is drawn until every finger has lifted, and Undo gains no step.
- For half a second after a tap or click closes a dialog, a press within 30 pixels of it makes no
  mark and presses no button.
- The letter keys need a Latin layout.

### The board

- Pointing at someone, or moving the keyboard's cursor to them, shows their name and following. The
  cursor shows through a hint.
- Each house has its own color. A shield turns gold when it's met and red when it's wrong. A circle
  is red and orange, and pulses unless motion is reduced, which keeps the browser a little busy.
- Circles, thrones and promises follow a drag before it's let go.
- No name tag lies over a mark or a number, and no mark, frame, outline or cursor touches a count.
- A following isn't called too small while it has any way in, even one that would close a circle or
  overfill a number. Looking further would do the player's deducing.

### Promises

- A courtier *brings* themselves, plus the larger of the number that they wear (0 if none) and all
  that their direct backers bring. A throne's *promise* is all that its direct backers bring, less
  its present following. Supposed arrows count too.
- A promise above 0 is shown and read out with the throne's count. It raises no throne, and changes
  no count, shield, warning or hint.
- While anything is promised, the line under the thrones splits the unsettled courtiers, as in
  "3 + 2 + 7 + 25 promised + 9 free = 46 courtiers", and leaves "free" out if there are none. If wrong
  arrows promise more than are unsettled, it reads "2 + 2 + 3 + 6 of 8 promised = 13 courtiers".

### Supposing

- **Suppose** (S) opens a supposition on an unsolved court, one at a time, and stripes the frame. The
  marks then standing are *firm*, even if they're rubbed out and drawn again. You may draw over them,
  and any other mark is *supposed*, and hollow. The page judges the board as it's shown.
- While there's no *premise*, the next supposed arrow becomes it, and lies on a bright disc. A drag
  draws in the order that the pointer goes, and doesn't redraw an arrow that's there already.
- **Keep** (K) makes the board firm. **Take back** (T) restores just the firm marks. **Rule out** (R)
  takes back, and then crosses out the premise, right or wrong. An ending also ends a drag, whose
  marks count as part of the supposition.
- Opening and each ending are one step for Undo. A move that solves the court keeps the supposition
  in the same step.

### Hints

- A hint points out a mistake on the board, if there is one, in reading order. In a supposition, it
  names a firm mark first, which it rubs out after taking the supposition back. Next is the premise,
  which it rules out, and last is any other supposed mark, which it rubs out.
- Otherwise it gives an easy next step, with a reason against each other way. Ways with the same
  reason share it. Choosing a reason shows its ways and everyone whom it concerns. If those ways have
  different stars, it shows them all, and says so.
- If no number beyond a way could take the support, the reason names and tags whoever would be
  overfilled by the fewest, or the first in reading order on a tie. It gives their space and the
  fewest who would arrive, and stars those picked up on the way, with their followers. It says if a
  figure counts followers who are only promised, and if other numbers can't take the support either.
  Only the first number on each route counts, and no route may close a circle. If that leaves none,
  it says that the support could never reach a throne.
- A reason about room doesn't say why backing a starred courtier wouldn't fit.

### Courts, Undo and saving

- The address is a link to the court. A link becomes your place only once you make a mark or suppose
  there. Until then, its size's button goes back to the last court that you chose.
- The page pauses for a moment while a large court is made.
- Solving a court wins its crown, which stays through Undo, Start over or a replay, and counts once.
- A court reopens as it was left, crowned or not, with any supposition, even an empty one. A solved
  court comes back without its crosses.
- **Start over** asks first, naming the court, with the focus on Cancel. Agreeing clears the marks and
  any supposition, as one step for Undo.
- Undo keeps 1,000 steps, until the page is reloaded, another court is opened, or another tab changes
  the same court.
- A move starts from the newest marks that any tab has saved, but two tabs that save in the same
  instant may lose one. A tab that still runs the page from before suppositions sees only firm marks,
  and takes back every open supposition when it saves.
- If a save can't be read, at the start or later, the page starts afresh, and says so until the notice
  is dismissed. The old text is set aside under `progress.unread`, and the next save replaces the
  original. Crowns can be lost that way, or to a killed browser, which may lose a minute of play.

### Windows and contrast

- With fonts from 16 to 24, in any window from 320 by 200 CSS pixels, the board is at least 180 wide,
  and can be scrolled wholly into view. Nothing covers it or its tools, and the page doesn't scroll
  sideways. The board shrinks that far to share the first screen with its tools, and past that the
  page scrolls. On a phone that's on its side, the tools are beside the board, which stays put as
  the panels scroll.
- With the usual font, at 1280 by 800, 390 by 800 and 844 by 390, the first screen also has a
  supposition's sentence and endings, and a hint's headline and buttons.
- The board stays still from a press to its release, whatever happens around it, and may settle
  afterward. In those three windows, unless the page is scrolled, it also stays still as hints and
  suppositions come and go.
- Nothing moves as a promise's words come and go, and none is cut off in a window 360 wide. But on a
  phone, a count such as "21 of 20 too many" may take two lines, which makes the hall taller.
- In high contrast, every word can be read. The chosen reason has the theme's highlight, a disabled
  button isn't faded, and a hint dims the board less.

## The code

    stet test --scripts   # needs Chromium too
    stet prove
    stet release          # writes the site to site/dist

The program is in site/src. Its colors are named in site/style.css, and its layout is in app.css.

| For | Files |
|-|-|
| The rules | grid, chains, court, position, attempt, verdict, promises |
| Deduction, hints and making courts | survey, room, objections, hints, puzzles |
| Proofs about the rules and hints, in proofs/ | chain_facts, verdict_facts, promise_facts, hint_facts |
| The proof that deduction loses no answer, in proofs/, in reading order | tallies, answers, surveys, rooms, inquiries |
| Words, and their figures | names, wording, overflows, evidence, rebuttals, seats, heights, herald |
| The page's state, and what changes it | game, moves, history, hinting, address, saves, progress |
| Input, starting from presses | presses, stray_presses, strokes, hold, tools, keys |
| Views | app, board, marks, spotlight, figures, hall, counsel, supposing, toolbar, picker, help |

A file's tests are beside it, under the same name. These are the others.

| For | Files |
|-|-|
| Subjects that span several files | crowns, fingers, layout, promises_on_page, solved, start_over, two_tabs |
| Slow models, which must stay apart from what they check | skeptic, tiling, two_tabs_moves_model, two_tabs_supposing_model |
| Helpers | playing, sketches |
| What only the built site shows, in site/test | colors, contrast, double_taps, dragging, layout, mouse_buttons, pinching |

Links and saves name a court by its size and number, so a change to deduction or to how courts are
made changes what they refer to. Tests pin ten courts of each size, and their hints, to warn of that.

The page uses Stet's look, icons, dialog, tooltips, shortcuts and extra/undo. It leaves out tabs,
since a size is half of choosing a court and not a panel of its own. It leaves out toasts, since a
hint, a warning or a supposition has to stay for as long as it's true, and on a phone a toast covers
the board or its tools.
