# One Honest Mirror

A logic puzzle for the browser, drawn in HTML and SVG. Mirrors stand on a grid, straight or
diagonally. Each pairs up the cells that face each other across it, and its number counts the pairs
that differ. A few numbers are missing, and exactly one of those mirrors tells no lies. Shade the
grid, and name that mirror.

It's written in Stet, whose pages are experimental. It has been tried only in Chromium.

    stet run --watch    # serves it at http://127.0.0.1:8080
    stet test           # checks the code and runs its tests; add --scripts to check pixels too
    stet prove          # proves its claims
    stet release        # writes the site to site/dist, which works in any folder

## How to play

- **Shade** a cell by clicking it: black, white, and then blank. A right click goes the other way.
- **Link** a pair by clicking a mirror's number, and then one of its beads: same (=), opposite (≠),
  and then unlinked, or the other way by a right click. *Follow links* shades every cell that your
  links settle.
- **Name** the honest mirror on its card, whenever you like. You win with that and the pattern.
- **Hint** explains the next step from your own marks, or points out a wrong one. It stays until
  you've taken that step, or changed a mark that was there when you asked, such as the wrong one. An
  alarm that a later move sets off is shown over it, and a further circle is a new alarm. *Walk me
  through it* gives one hint after another.
- **Each mirror's name** is written by its number, on the board and in the row of mirrors. On the
  board, a chosen number and its focus ring keep off the name, and no name covers a row's number.
- **Puzzles** has eighteen pictures, a daily puzzle, and endless ones in three sizes. It marks the
  pictures that need a supposition. Each puzzle has its own address. Undo lasts until you reload, open
  another puzzle, or play the same one in another tab.
- **Your marks are kept** by the browser for a hundred puzzles. When another needs room, the solved
  one that you played longest ago makes way, even if you were replaying it. It then reopens with just
  its givens, and still counts as solved. Only if none is solved does the oldest half-done game go.
- **If there's no room to save,** the page warns you, and holds your games and wins while its tab is
  open. The first move that finds room saves them, keeps what other tabs have saved, and clears the
  warning. If another tab has meanwhile saved the same puzzle, its game stands, unless you play on
  without having left yours. A win counts either way.
- **Damage to a save costs only what can't be read:** a trial, a game or a ✓. If the save can't be read
  at all, the page says so and starts afresh, as *Known limits* explains.

It can all be done from the keyboard, and *How to play* lists the keys.

### Today's puzzle

It grows harder through the week.

| Day | Level |
|-|-|
| Monday and Tuesday | Gentle 5×5 |
| Wednesday, Thursday and Friday | Tricky 6×6 |
| Saturday and Sunday | Fiendish 7×7 |

- **The day is your own,** and changes at your midnight. Everyone gets the same puzzle on the same date.
- **Its button in *Puzzles*** shows the day's level and size, and a ✓ once that puzzle is solved.
- **Its name** gives its date and its level, and a win offers another puzzle of that level.
- **An old address keeps its puzzle.** Every daily puzzle used to be tricky, so `daily-2027-03-01` still
  opens that date's tricky one, with any marks that were saved for it. The other levels are named in
  the address, as in `daily-gentle-2027-03-01`. From Wednesday to Friday, today's puzzle is the one that
  it always was. On the other days it's a new one, so solving the old one doesn't earn its ✓.

### Trials

A trial lets you try a supposition on the board, and take it back whole.

- **Open one** with *Suppose* or the S key, unless one is open, an alarm shows or the game is won. Your
  marks so far are *sure*, and are locked until it ends. That includes a mirror that you've named.
- **Your first shade or link is the supposition,** and the page keeps it in sight. *Follow links* and
  naming wait for it. Changing it, or rubbing it out, clears the other trial marks.
- **A trial mark has a diamond,** on the board and the card, and a screen reader calls it a trial
  mark. Tallies, alarms and circles take both kinds together.
- ***Drop it*** leaves just the sure marks. ***Keep it*** makes the trial marks sure, and so does
  winning.
- ***Rule it out*** drops the trial, and makes the supposition's opposite a sure mark. It's offered
  just when an alarm shows and the supposition, with only your sure shades and links, breaks a rule by
  *plain steps*. Those are the steps that hints give without supposing, as many as it takes. At any
  other alarm, the page says what else may be to blame. That's the name, if the alarm is that a mirror
  named before the trial lies, and another trial mark, if there is one.
- **Opening, each move and each ending are one step to undo.** *Start over* ends the trial too. A
  trial is saved with its game, and a game that was saved before there were trials has only sure marks.
- **In a trial, *Hint* gives the next plain step** from all the marks, and *Do it for me* makes trial
  marks. It calls nothing a slip. With no supposition, an alarm showing or no plain step left, it says
  so.
- ***Show me*,** on a "Suppose…" hint, opens a trial with the supposed link, and gives one hint after
  another until you can rule it out. A walkthrough goes on once the trial ends.

## The rules that it keeps

### Proved

The proofs are about the game's rules. Drawing the page, its words, passing it your clicks and keys, and
the browser's storage are only tested. No proof says that the code finishes, or that it never panics.

Single moves are proved, one at a time. Playing several at once, as *Do it for me* and *Follow links*
do, is only tested, and so is handing a move on to an open trial.

- **Each mirrored pair is counted once.** A mirror pairs each cell of its patch with that cell's true
  reflection, and no cell is in two of its pairs. A pair that you've both linked and shaded still counts
  once (mirror.stet, reading.stet). The shape of a patch is only tested.
- **A puzzle fits its board.** Its cells fill the grid. It has at most ten mirrors, and each has at
  least one pair, all on the grid. No two mirrors share a pair, or a place for their numbers
  (puzzle.stet).
- **A puzzle has one answer, and exactly one mirror has no mismatches in it.** That mirror's number is
  missing, and the other numbers and the givens are true. Every puzzle is checked for this and for its
  fit as it opens, by a search that's proved to miss no second answer (puzzle.stet, rivals.stet). That
  the check lets good puzzles through is only tested.
- **Some cells are always given, so swapping black and white never makes a second answer.** No move,
  and no saved game, can change a given (puzzle.stet, game.stet).
- **A move makes its own mark, and changes no other,** unless it wins, or changes a trial's
  supposition. A move that isn't allowed does nothing. A game that's rebuilt from its saved marks is as
  you left it, and so is its trial (game.stet, trial.stet, position.stet).
- **While a trial lasts, no sure mark changes, and dropping it leaves your marks exactly as they were.**
  You can open one just when there's none, no alarm shows and the game isn't won. No shade, link or name
  ends it, except by winning. Your first shade or link is the supposition, and changing it or rubbing it
  out clears the other trial marks (trial.stet, position.stet). That no other move clears them, and that
  a trial locks no more than it should, are only tested.
- **If your sure marks are right, *Rule it out* never makes a wrong one,** whatever else you tried. It
  makes the supposition's opposite, and keeps no trial mark (deduce.stet, trial.stet, position.stet).
  When it's offered is only tested.
- **At an alarm where it isn't offered, another trial mark is blamed just when there is one,** and the
  name just when the alarm is that a mirror named before the trial lies (position.stet).
- **An unsolved game is never dropped while a solved one could go instead.** The game just played is
  always kept, and none goes until there are a hundred others. Then just one does: the solved one that
  you played longest ago, or the oldest of all if none is solved. A solved puzzle stays solved, so it can
  go while you're replaying it (progress.stet). That the page records your win is only tested.
- **What a tab saves has its latest game whole, and every win,** whether that was stored or still waiting
  for room. It keeps each stored game of a puzzle that the tab has no unsaved moves in, if the stored and
  the unsaved games come to a hundred or fewer. An unsaved game is given up once another tab's save of
  that puzzle is heard (ledger.stet). That the page reads the storage before each save, and keeps its
  other unsaved games, is only tested.
- **An impossible circle is reported just when your shades and links contradict each other,** unless
  the game is won. Each circle is whole, with every link and cell and no gap. Its links are your own,
  and it really is impossible (circles.stet, game.stet, verdict.stet). That a contradiction can be traced
  to a circle is checked on every call. Which circles are chosen is only tested.
- **Right marks set off no alarm.** They make no circle and break no number, and the honest mirror
  isn't called a liar (verdict.stet). That wrong marks set off the alarms other than a circle, such as a
  broken number, is only tested.
- **Outside a trial, a hint offers only right marks, and rubs out only wrong ones.** That stays true
  while you make other moves, for as long as the hint is judged to still apply (hint.stet, deduce.stet).
  That there's a hint until you win is checked on every call. Its reason, that it gets you further, and
  that the page drops it once it no longer applies, are only tested.
- **Outside a trial, adding marks ends a hint only if that takes its step or wins,** and it never takes
  the step of a hint about a slip (hint.stet). Whether the hint or an alarm is shown is only tested.
- **In a trial, a hint changes no sure mark,** unless it wins, which clears the links as any win does.
  It calls nothing a slip, and never applies outside a trial. The marks that it offers are right if
  those on the board are (hint.stet).
- ***Follow links* picks only blank cells, and only the shades that your marks force** (game.stet). That
  it misses no cell is only tested.
- **A game is won just when** every cell is shaded, the shading keeps the rules, and the mirror that
  you've named tells no lies (game.stet, verdict.stet).
- **A new puzzle's mirrors are named in reading order, whichever is honest,** and no pair of givens shows
  a ? mirror lying. The solver checks each new puzzle, and one that it can't finish is never used
  (compose.stet). That the solver reasons no harder than the level allows is only tested. So are the
  gallery, and that a new puzzle reaches the board unchanged.
- **Each date has the level that the week gives it, and a seed of its own,** the number that its puzzle
  is made from. So no day is easier than an earlier one of its week (choice.stet). That *Today's puzzle*
  uses that level and seed, and that another seed makes another puzzle, are only tested.

### Only tested

- **A circle is highlighted in full.** Every cell, rope and sign is read back, for long circles and
  for many at once.
- **A bead lies between its two cells,** nearer its own glass than their middles are, and hides no
  other bead, no number and no middle of a cell. This is tried on the gallery, on seven crowded tricky
  puzzles and on crowded boards drawn at random. That every bead finds room is checked on every call.
- **The honest mirror starts as a mystery.** There are at least two suspects, the givens clear none,
  and no gem is the honest one in half of a level's puzzles. This is tried on the gallery, and on
  twenty puzzles of each level. It does lean, as *Known limits* says.
- **An address always gives the same puzzle.** The gallery and thirteen seeds of each level are
  pinned, and the page's Wasm is compared with the native code. A change that touched only other
  seeds would get by. An address with just a date is still tricky, and keeps its saved game.
- **The daily puzzle changes each day,** at the player's own midnight, even in a list that's open.
  Eight days in a row give eight puzzles, and players in two time zones get the same one for a date.
- **The game in hand isn't lost** when other tabs save other puzzles, when the storage is emptied, or
  when a puzzle that was asked for never comes. That one keeps its address, to be tried again.
- **While there's room, every move is saved, whatever failed before.** Two tabs play three puzzles at
  random while the storage fills and empties. What's stored, their boards and their warnings are compared
  with a model after each step.
- **In a save that can be read, damage to one game costs no other game and no ✓,** and damage to a trial
  costs no sure mark. This is tried with JSON drawn at random, in each field and list of a game.
- **Hints alone finish a puzzle,** so none needs a guess, or more than one supposed link at a time.
  This is tried on the gallery, on endless puzzles of each level and on daily ones, and from wrong
  marks too.
- **A supposition gives a true argument, with its middle.** Its sentences are read back. Each knock-on
  follows from the marks and the supposed link, and those that are stated are enough to break the rule
  that's named, or to settle the mirror that's followed. What follows from that mirror isn't spelled
  out, but the rule really breaks. This is tried on the gallery and on endless puzzles, from the start
  and from right marks drawn at random.
- ***Rule it out* is offered just when it should be.** That's compared with taking hints from the
  supposition alone until an alarm shows, on the gallery with marks drawn at random. *Show me* leads to
  it at every "Suppose…" hint of the gallery's walkthroughs, and of eight endless puzzles.
- **A phone of 360 by 740 shows the whole board,** the chosen mirror's link buttons and the trial's
  buttons without scrolling. This is tried on No. 6, No. 18 and a Saturday's puzzle. The end of a long
  hint or alarm can still be below the screen, and while one shows, the card leaves out its sentence of
  counts.
- **All six commands fit their row,** by touch and with a mouse. This is tried at two widths in every
  sixteen from 320 to 1423, and on seven touch screens up to 1920.
- **A chosen number and its focus ring cover none of its name,** which rises to make room. This is
  tried on three mirrors of No. 18. No name covers a row's number or a column's letter, which is tried
  on six pictures. Both are measured on a desktop and a phone. An arrow, bead or rope can still cross
  a name.
- The rest of what the page shows: its drawings, counts and sentences, undo, saving, and two tabs at
  once.

### How much of the color is checked

Two things are, both on the board:

- **A black cell looks black, a white one white, and a blank one between,** and a player's shade looks
  just like a given one. This is tried on five cells of No. 1.
- **A circle's cells are outlined, and its ropes glow, in the alarm's red.** This is tried on a circle
  of six in No. 13, with its throbbing stopped.

`stet test` reads those colors from the style sheets (colors.tests), which would miss a rule that
overrode them. `stet test --scripts` reads them from screenshots too (site/test/colors.py, which needs
Python 3). That script also sees that a trial shade looks like a given one around its diamond, that
the circle leaves two numbers clear, and that a chosen number has a focus ring that's clear of its
name. Nothing checks any other color, such as those of the gems, the beads, the finished picture, or
the cells on a mirror's card, in *Puzzles* and in *How to play*.

## Known limits

**The honest mirror can be guessed a little too often.** In 5,000 puzzles of each level, it was the
last suspect in reading order in 62% of the gentle ones, where 50% would be fair, and in 43% to 45%
of the others, where 33% would. Picking the suspect that faces the fewest givens does a little
better: 67%, and 45% to 47%. The owner has chosen to leave this, since every address has to keep its
puzzle, and a guess wins nothing without the pattern.

**A save that can't be read at all loses every game and ✓.** That's one that isn't JSON, as when it's
cut short, or whose games or solved puzzles aren't a list. The page doesn't guess at it. It tells you,
and starts afresh. Your next move sets the old text aside in the browser's storage, under
`progress.unread`, and nothing on the page brings it back. Damage that leaves a game readable goes
unnoticed, so a game that's been given another's address can open in its place.

The owner has chosen to leave these too:

- *Start over* doesn't ask, so only Undo takes it back.
- *Rule it out* trusts the sure marks, even wrong ones.
- A saved game with no marks counts among the hundred.
- *Puzzles* doesn't list a half-done endless puzzle, or an earlier day's.
- A phone held sideways has to scroll.
- A screen reader is told of a sure ★ only on its mirror's card, and forced colors aren't catered for.

## Choices where the brief is silent

- Only mirrored pairs can be linked.
- A chain of links between two shaded cells that contradicts their shades counts as an impossible
  circle, since the shades close it.
- Each mark that contradicts the ones before it gets its shortest circle, drawn whole, so a second
  way round the same mistake isn't shown. That's the owner's choice: lighting every circle could turn
  about 18 of a fiendish board's 49 links red, which would hide the slip.
- Mirrors may cross. When they couldn't, more than half of the cells had to be given. Where two of
  their beads would meet, one steps aside, and its thread still runs through it.
- A wrong link doesn't stop a win, and a win clears the links away.
- *Show me* is one step to undo, though it both opens a trial and makes its link. It's disabled if you've
  since made that link a sure one.
- A hint goes when a trial opens or ends, since one that rests on a supposition could make a wrong sure
  mark. A walkthrough gives a new one.
- A saved game keeps its trial apart from its sure marks. So a page from before trials reads just the
  sure ones, and loses the trials if it saves. A saved trial that doesn't fit its game is dropped.

## The code

It's all in site/src.

| Part | Files |
|-|-|
| The rules | grid, mirror, clues, puzzle, rivals, ties, circles, game, trial, position |
| Reasoning and hints | deduce, reading, verdict, hint, words, hint_words |
| Making puzzles | placement, compose, endless (Wasm, in a worker), gallery, notation |
| The page's state | session, coach, lobby, choice |
| Saving | progress, ledger, saves |
| The board | board, tiles, glass, threads, knots, layout, gems |
| Around the board | app, toolbar, trial_bar, notice, card, legend, finale, picker, help, sheet |

The page uses Stet's look, icons, dialog, toasts, tooltips, shortcuts and undo. It leaves out
widgets/list_keys, which moves along one axis where the grid has two, and extra/zoomable, since the
largest board fits a phone and zoomable wants the arrow keys too.
