# One Honest Mirror

One Honest Mirror is a logic puzzle that you play in a browser. Mirrors stand on a grid, straight or
diagonally. Each one pairs up the cells that face each other across it, and its number counts the pairs
that differ. A few numbers are missing, and exactly one of those mirrors tells no lies. You win by
shading every cell black or white, and naming that mirror.

## Run it, and win your first puzzle

The page is HTML and SVG, written in Stet. Stet's pages are experimental, and this one has been tried
only in Chromium. Run this command in the project's folder:

    stet run --watch

Then open <http://127.0.0.1:8080/?puzzle=1>. The five cells with a gold line are given.

1. Click C2, D2, B3, D3, C4 and D4 once each, to make them black.
2. Click B1, C1, A2, B2 and A3 twice each, to make them white. An alarm may show between the two clicks.
3. The page says "The pattern fits". Press *It's Ruby*.

The page now says "Ruby is the honest mirror", and the picture is a flight of stairs. To learn why those
moves are right, press *Start over* and then *Walk me through it*.

## What is proved

A *mark* is a shade, a link between two cells, or the mirror that you've named. A *trial* tries a
supposition on top of your *sure* marks. Both are explained under [The rules](#the-rules).

`stet prove` proves the following for every input, in the files that are named. No proof says that the
code finishes, or that it never panics.

- **Each mirrored pair is counted once,** even if you've both linked and shaded it. A mirror pairs each
  cell of its patch with its true reflection, and no cell is in two of its pairs (mirror, reading).
- **A puzzle fits its board.** Its cells fill the grid. It has at most ten mirrors, each with at least
  one pair, all on the grid. No two share a pair, or a place for their numbers (puzzle).
- **A puzzle has one answer, and exactly one mirror has no mismatches in it.** That mirror's number is
  missing, and the other numbers and the givens are true. Every puzzle is checked for this and for its
  fit as it opens, by a search that's proved to miss no second answer (puzzle, rivals).
- **Some cells are always given,** so swapping black and white never makes a second answer. No move or
  saved game can change a given (puzzle, game).
- **A new puzzle's mirrors are named in reading order,** whichever is honest, and no pair of givens shows
  a ? mirror lying. One that the solver can't finish is never used (compose).
- **Each date has the level that the week gives it, and a seed of its own** to make its puzzle from. No
  day is easier than an earlier one of its week (choice).
- **A single move makes its own mark, and changes no other,** unless it wins or changes a trial's
  supposition. A move that isn't allowed does nothing (game, trial, position).
- **A game is won just when** every cell is shaded, the shading keeps the rules, and the mirror that
  you've named tells no lies (game, verdict).
- ***Follow links* picks only blank cells, and only the shades that your marks force** (game).
- **An impossible circle is reported just when your shades and links contradict each other,** unless the
  game is won. It has no gap, its links are your own, and it really is impossible (circles, game, verdict).
- **Right marks set off no alarm.** They make no circle and break no number, and the honest mirror isn't
  called a liar (verdict).
- **A trial changes no sure mark while it lasts, and dropping it leaves your marks exactly as they were.**
  No shade, link or name ends it, except by winning. It opens, and takes or changes its supposition, just
  as [Trials](#trials) says (trial, position).
- **If your sure marks are right, *Rule it out* never makes a wrong one,** whatever else you tried. It
  makes the supposition's opposite, and keeps no trial mark. At an alarm where it isn't offered, the
  blame falls just as [Trials](#trials) says (deduce, trial, position).
- **Outside a trial, a hint offers only right marks, and rubs out only wrong ones,** for as long as it's
  judged to still apply. Adding marks ends it only if that takes its step or wins, and never takes the
  step of a hint about a slip (hint, deduce).
- **In a trial, a hint changes no sure mark unless it wins.** It calls nothing a slip, and never applies
  outside a trial. The marks that it offers are right if those on the board are (hint).
- **A game that's rebuilt from its save is as you left it,** and so is its trial (game, position).
- **An unsolved game is never dropped while a solved one could go instead.** The game just played is
  always kept, and the one that makes way is just the one that [Saving](#saving) says (progress).
- **What a tab saves has its latest game whole, and every win.** It keeps each stored game that the tab
  has no unsaved moves in, if the stored and unsaved games come to a hundred or fewer. A game that's
  waiting for room is given up once another tab's save of that puzzle is heard (ledger).

Three things aren't proved, but are checked on every call: that a contradiction can be traced to a
circle, that there's a hint until you win, and that every bead finds room.

## What is only tested

Everything else is only tested, by `stet test`. That includes all of the drawing, the words, your clicks
and keys, undo, and the browser's storage. It also includes these, which lie just outside the proofs.

- **Puzzles.** A patch has the right shape, and a good puzzle passes the check and reaches the board
  unchanged. The solver reasons no harder than the level allows, and can finish the gallery.
- **Suspects.** A puzzle starts with at least two, the givens catch or clear none, and no gem is honest in
  half of a level's puzzles. This is tried on the gallery, and on twenty puzzles of each level.
- **Addresses.** Each always gives the same puzzle, in Wasm as in native code. The gallery and thirteen
  seeds of each level are pinned, so a change to only other seeds would get by. *Today's puzzle* uses its
  date's level and seed, and eight days in a row give eight puzzles.
- **Moves.** Several can be played at once, a move is handed on to an open trial, and *Follow links* misses
  no cell.
- **Alarms.** Wrong marks set off the alarms other than a circle, such as a broken number. The right
  circles are chosen, and each is highlighted in full, with every cell, rope and sign.
- **Trials.** They lock no more than they should, and no other move clears their marks as a change of
  supposition does. *Rule it out* is offered just when it should be, and *Show me* leads to it.
- **Hints.** They give true reasons, and finish a puzzle by themselves, even from wrong marks. The page
  drops or hides one when it should. In a "Suppose…" hint, each stated knock-on follows, and they're
  enough to break the rule or settle the mirror that's named. What follows from that mirror isn't spelled
  out, but the rule really breaks.
- **Saving.** The page records your win, reads the storage before each save, and keeps its other unsaved
  games. While there's room, every move is saved, whatever failed before. Two tabs play at random against
  a model as the storage fills and empties, and damage is tried with random JSON in each part of a game.
- **The screen.** Its rules are measured on samples: crowded boards for beads, six pictures for names, three
  puzzles for a phone, and widths from 320 to 1920 pixels for the commands.
- **Colors.** Black, white and blank cells look so, your shades look like givens, and a circle is drawn in
  the alarm's red. This is tried on a few cells of No. 1 and one circle of No. 13. Nothing checks any other
  color, such as those of the gems, the beads, the finished picture, or the cells on a card or in a dialog.

## The rules

### Playing

- **Shade** a cell by clicking it: black, white, and then blank. A right click goes the other way.
- **Link** a pair by clicking a mirror's number, and then one of its beads: same (=), opposite (≠), and
  then unlinked, or the other way by a right click. Only mirrored pairs can be linked. *Follow links*
  shades every cell that your links settle.
- **Name** the honest mirror on its card, whenever you like. A wrong link doesn't stop a win, and a win
  clears the links away.
- **An impossible circle** is a chain of links that makes a cell its own opposite, or contradicts the
  shades at its two ends. Each mark that contradicts earlier ones gets just its shortest circle, since
  lighting every way round would hide the slip.
- **Undo** lasts until you reload, open another puzzle, or play the same one in another tab.
- **The keyboard** can do it all, and *How to play* lists the keys.

### Puzzles

- ***Puzzles*** has eighteen pictures, a daily puzzle, and endless ones in three sizes. None needs a
  guess, or more than one supposed link at a time. It marks the pictures that need a supposition.
- **Each puzzle has its own address.** One that can't be made keeps its address, to be tried again, and
  doesn't cost you the game in hand.
- ***Today's puzzle*** is a gentle 5×5 on Monday and Tuesday, a tricky 6×6 from Wednesday to Friday, and a
  fiendish 7×7 at the weekend. It changes at your own midnight, even in a list that's open, and everyone
  gets the same puzzle on the same date. Its button shows its level and size, and a ✓ once it's solved.
  Its name gives its date and level, and a win offers another puzzle of that level.
- **A daily address names its level,** as in `daily-gentle-2027-03-01`. With just a date, as in
  `daily-2027-03-01`, it opens that date's tricky puzzle, whatever the day. Each has its own marks and ✓.

### Hints

- ***Hint*** explains the next step from your own marks, or points out a wrong one, which is a *slip*.
  *Do it for me* takes the step, and *Walk me through it* gives one hint after another.
- **A hint stays** until you've taken its step, changed a mark that was there when you asked, or opened or
  ended a trial. A walkthrough then gives a new one.
- **An alarm that a later move sets off is shown over the hint,** whose cells stay outlined. A further
  circle counts as a new alarm.
- **In a trial, a hint gives the next *plain step*,** one that supposes nothing, from all of the marks.
  *Do it for me* then makes trial marks. With no supposition, an alarm showing or no plain step left, the
  hint says so.
- ***Show me*,** on a "Suppose…" hint, opens a trial with the supposed link, as one step to undo. It gives
  one hint after another until you can rule the link out. It's disabled if you've made that link sure.

### Trials

- **Open one** with *Suppose* or the S key, unless one is open, an alarm shows or the game is won. Your
  marks so far are sure, and are locked until it ends. That includes a mirror that you've named.
- **Your first shade or link is the supposition,** and the page keeps it in sight. *Follow links* and
  naming wait for it. Changing it, or rubbing it out, clears the other trial marks.
- **A trial mark has a diamond,** on the board and the card, and a screen reader calls it a trial mark.
  Tallies, alarms and circles take both kinds of mark together.
- ***Drop it*** leaves just the sure marks. ***Keep it*** makes the trial marks sure, and so does winning.
  *Start over* ends the trial too. Opening, each move and each ending are one step to undo.
- ***Rule it out*** drops the trial, and makes the supposition's opposite a sure mark. It's offered just
  when an alarm shows and the supposition, with only your sure shades and links, breaks a rule by plain
  steps, as many as it takes.
- **At any other alarm, the page says what may be to blame.** That's the name, if the alarm is that a
  mirror named before the trial lies, and another trial mark, if there is one.

### Saving

- **The browser keeps your games for a hundred puzzles,** each with its trial. When another needs room, the
  solved one that you played longest ago makes way, even if you were replaying it. It then reopens with
  just its givens, and still counts as solved. Only if none is solved does the oldest half-done game go.
- **The game on your board isn't lost** when other tabs save other puzzles, or the storage is emptied.
- **If there's no room to save,** the page warns you, and holds your games and wins while its tab is open.
  The first move that finds room saves them, keeps what other tabs have saved, and clears the warning.
- **If another tab saves a puzzle in which you have unsaved moves,** your board keeps them, and your next
  move there replaces the other tab's game. If you've left that puzzle, theirs stands. A win counts
  either way.
- **Damage costs only the trial, game or ✓ that can't be read.** A trial that doesn't fit its game is
  dropped, and the sure marks stay.
- **A save that can't be read at all loses every game and ✓.** That's one that isn't JSON, or whose `games`
  or `solved` isn't a list. The page tells you, and starts afresh. Your next move sets the old text aside
  in the browser's storage, under `progress.unread`, and nothing on the page brings it back.

### The screen

- **Each mirror's name is by its number,** on the board and in the row of mirrors. It rises clear of a
  chosen number and its focus ring, and covers no row's number or column's letter.
- **A bead lies between its two cells,** nearer its own glass than their middles are. It hides no other
  bead, no number and no middle of a cell. Mirrors may cross, and where two beads would meet, one steps
  aside with its thread.
- **A phone of 360 by 740 shows the whole board,** the chosen mirror's link buttons and the trial's buttons
  without scrolling. While a hint or an alarm shows, the card leaves out its sentence of counts.
- **All six commands fit their row,** by touch and with a mouse.

## Known limits

- Damage that leaves a game readable goes unnoticed, so a game that's been given another's address can
  open in its place.
- A save keeps a trial apart from the sure marks, and a game with no trial has only sure ones. So a
  version of the page from before trials reads just those, and loses the trials if it saves.
- On a phone, the end of a long hint or alarm can be below the screen.
- An arrow, a bead or a rope can cross a mirror's name.

The owner has chosen to leave these:

- The honest mirror can be guessed a little too often. In 5,000 puzzles of each level, it was the last
  suspect in reading order in 62% of the gentle ones, where 50% would be fair, and in 43% to 45% of the
  others, where 33% would. It was the suspect that faces the fewest givens in 67%, and in 45% to 47%.
  Every address has to keep its puzzle, and a guess wins nothing without the pattern.
- *Start over* doesn't ask, so only Undo takes it back.
- *Rule it out* relies on the sure marks, even wrong ones.
- A saved game with no marks counts among the hundred.
- *Puzzles* doesn't list a half-done endless puzzle, or an earlier day's.
- A phone held sideways has to scroll.
- A screen reader is told of a sure ★ only on its mirror's card, and forced colors aren't catered for.

## Working on the code

    stet test           # checks the code and runs its tests; --scripts checks screenshots too, by Python 3
    stet prove          # proves its claims
    stet release        # writes the site to site/dist, which works in any folder

The code is all in site/src. Where the page says that you *name* a mirror, the code says *trust*.

| Part | Files |
|-|-|
| The rules | grid, mirror, clues, puzzle, rivals, ties, circles, game, trial, position |
| Reasoning and hints | deduce, reading, verdict, hint, words, hint_words |
| Making puzzles | placement, compose, endless (Wasm, in a worker), gallery, notation |
| The page's state | session, coach, lobby, choice |
| Saving | progress (what's kept), salvage (reading damage), ledger (what waits for room), saves (the storage) |
| The board | board, tiles, square, glass, threads, knots, layout, gems |
| Around the board | app, toolbar, trial_bar, notice, card, legend, finale, picker, help, sheet |

A file's tests are beside it, and daily, slips, trial_hints, show_me, phone and colors each test a topic.
They share helpers.tests for games, and steps.tests for the page. Some spec functions and tests' models
look like copies of the code that they check. Keep them apart, or one error would change both.

The page uses Stet's look, icons, dialog, toasts, tooltips, shortcuts and undo. It leaves out
widgets/list_keys, which moves along one axis where the grid has two, and extra/zoomable, since the
largest board fits a phone and zoomable wants the arrow keys too.
