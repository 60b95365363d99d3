import ./compose { unsolved_cells }
import ./helpers { expect_mystery, expect_no_habit, fingerprint }
import ./placement

test "every exhibit can be reasoned out, and starts with most of its cells blank" {
  clues = exhibits[each(0..18)].puzzle().clues
  expect unsolved_cells(clues, 2).is_empty()
  expect clues.given_count() * 5 <= clues.cell_count() * 2
  expect clues.mirrors.count(clue => clue.number is none) >= 2
}

test "the honest mirror starts as a mystery in the gallery" {
  puzzles = exhibits.map(it => it.puzzle())
  expect_no_habit(puzzles)
  for puzzle in puzzles { expect_mystery(puzzle) }
}

test "the first five exhibits need no supposing" {
  expect unsolved_cells(exhibits[each(0..5)].puzzle().clues, 0).is_empty()
}

test "no exhibit's mirrors crowd each other" {
  puzzle = exhibits[each(0..18)].puzzle()
  plots = placement.all(puzzle.clues.side)
    .filter(it => puzzle.clues.mirrors.any(clue => clue.mirror == it.clue.mirror))
    .flat_map(it => it.plots)
  expect plots.size > 0 and Set.of(plots).size == plots.size
}

// Saved games and shared addresses rely on this. A new exhibit goes at the end.
test "an exhibit's number always gives the same puzzle" {
  expect fingerprint(exhibits[..18].map(it => (it.picture, it.mirrors))) == "d349505c6efb636a"
}

expect exhibits.size == 18
