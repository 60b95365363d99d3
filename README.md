# One Honest Mirror

A logic puzzle for the browser, drawn in HTML and SVG. Mirrors stand on a grid, straight or
diagonally. Each pairs up the cells that face each other across it, and its number counts the pairs
that differ. A few numbers are missing, and exactly one of those mirrors tells no lies. Shade the
grid, and name that mirror.

It's written in Stet, whose pages are experimental. It has been tried only in Chromium.

    stet run --watch    # serves it at http://127.0.0.1:8080
    stet test           # checks the code and runs its tests
    stet prove          # proves its claims
    stet release        # writes the site to site/dist, which works in any folder

## How to play

- **Shade** a cell by clicking it: black, white, and then blank. A right click goes the other way.
- **Link** a pair by clicking a mirror's number, and then one of its beads: same (=), opposite (≠),
  and then unlinked. *Follow links* shades every cell that your links settle.
- **Name** the honest mirror on its card, whenever you like. You win with that and the pattern.
- **Hint** explains the next step from your own marks, or points out a wrong one. *Walk me through
  it* gives one hint after another.
- **Puzzles** has eighteen pictures, a daily puzzle, and endless ones in three sizes. Each has its
  own address. The browser keeps your marks for the last hundred that you played.

It can all be done from the keyboard, and *How to play* lists the keys.

## The rules that it keeps

These are proved, for calls that return.

- **Each mirrored pair is counted once.** A mirror pairs each cell of its patch with that cell's true
  reflection, and no cell is in two of its pairs (mirror.stet).
- **A puzzle has one answer, and exactly one mirror has no mismatches in it.** That mirror's number is
  missing. Each puzzle is checked as it's opened, by a search that's proved to miss no second answer,
  and there's no other way to get one onto the board (puzzle.stet, rivals.stet). That the check lets
  good puzzles through is only tested.
- **Some cells are always given, so swapping black and white never makes a second answer.** No move,
  and no saved game, can change a given (puzzle.stet, game.stet).
- **A circle that's reported is whole, and really impossible.** It's made of the ties that the finder
  was given, has no gap, and can't be kept by any shading. If none is reported, some shading keeps
  every tie (circles.stet). That a clash can always be traced to a circle is checked on every call.
  Turning the player's marks into ties, and drawing the circle, are only tested.
- **A game is won just when** every cell is shaded, the shading keeps the rules, and the mirror that's
  named tells no lies (game.stet).

These are only tested.

- Every puzzle can be solved without a guess, supposing at most one link at a time.
- A hint never suggests a wrong mark, and hints alone finish a puzzle.
- No two mirrors share a pair, or a place for their numbers.
- All that the page shows: its drawings, counts and sentences, undo, saving, two tabs at once, and
  the fit on a phone.

## Choices where the brief is silent

- Only mirrored pairs can be linked.
- A chain of links between two shaded cells that contradicts their shades counts as an impossible
  circle, since the shades close it.
- Each mark that contradicts the ones before it gets its shortest circle highlighted. So a second way
  round the same mistake shows only once the first is mended.
- Mirrors may cross. When they couldn't, more than half of the cells had to be given.
- A wrong link doesn't stop a win, and a win clears the links away.

## The code

It's all in site/src.

| Part | Files |
|-|-|
| The rules | grid, mirror, clues, puzzle, rivals, ties, circles, game |
| Reasoning and hints | deduce, reading, verdict, hint, words, hint_words |
| Making puzzles | placement, compose, endless (Wasm, in a worker), gallery, notation |
| The page's state | session, coach, lobby, choice, progress |
| The board | board, tiles, glass, threads, knots, layout, gems |
| Around the board | app, toolbar, notice, card, legend, finale, picker, help, sheet |

The page uses Stet's look, icons, dialog, toasts, tooltips, shortcuts and undo. It leaves out
widgets/list_keys, which moves along one axis where the grid has two, and extra/zoomable, since the
largest board fits a phone and zoomable wants the arrow keys too.
