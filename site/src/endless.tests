import ./compose { unsolved_cells }
import ./helpers { designed, expect_mystery, expect_no_habit, fingerprint }

test "each level gives puzzles of its size that can be reasoned out" {
  set_time_limit(2m)
  level = each(Level.gentle, Level.tricky, Level.fiendish)
  (picture, mirrors) = design(level, each(0, 1, 20270109))
  clues = notation.read(picture, mirrors)?.clues else panic("a design has one answer")
  expect clues.side == level.side and clues.mirrors.size == level.mirrors
  expect unsolved_cells(clues, level.foresight).is_empty()
}

test "the honest mirror starts as a mystery, at every level" {
  set_time_limit(2m)
  (level, side, mirrors, suspects) =
    each((Level.gentle, 5, 6, 2), (Level.tricky, 6, 8, 3), (Level.fiendish, 7, 10, 3))
  puzzles = List.filled_by(20, at => designed(level, 10_000 + at))
  expect_no_habit(puzzles)
  for puzzle in puzzles {
    expect_mystery(puzzle)
    clues = puzzle.clues
    expect clues.side == side and clues.mirrors.size == mirrors
    expect clues.mirrors.count(clue => clue.number is none) == suspects
    expect clues.given_count() * 2 < clues.cell_count()
  }
}

// Saved games and shared addresses rely on these. If they have to change, give the levels new
// names.
test "a seed's puzzle stays the same" {
  expect design(:gentle, 1)
    == ("..o#X ###o. o.o## ##.#o o..o.", `B1|4x1? D1|4x1 E1/4x2 A2\4x2 E2|4x1 A3-2x2?`)
  expect design(:tricky, 1)
    == (
      "X#..## #.o.## #.X.XX X.###. o#..Xo .#..XX",
      `C1|3x2 E1|3x2 F1/4x2 B2-4x1? B3\4x2 G3/4x2 B4-2x2? A6-4x1?`,
    )
  expect design(:fiendish, 1)
    == (
      "#o#o.#X .#.X..X X.X#.#X o#XX#.. .X.###. .X.#.XX o..X.#X",
      `C1|3x2 E1|2x2 F2/4x2 G2|4x1? H2/4x2 F3|4x1 A4\4x2 E4-3x2 A5-4x1? C7-4x1?`,
    )
}

// Some changes touch only a few seeds. For one, tricky-4 first comes out with too many givens.
const pinned_seeds = [0, 2, 3, 4, 5, 6, 7, 8, 10_000, 99_999, 20_270_109, Int.max_value()]

table pinned(level: Level) -> Str {
  :gentle   => "6c63a0ec5b53d9ea"
  :tricky   => "c51d0d1a1062b6cd"
  :fiendish => "324c0d7c2ac81e58"
}

test "a dozen more of each level's puzzles stay the same" {
  set_time_limit(2m)
  level = each(Level.gentle, Level.tricky, Level.fiendish)
  expect fingerprint(pinned_seeds.map(seed => design(level, seed))) == pinned(level)
}
