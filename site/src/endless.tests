import ./compose { unsolved_cells }

test "each level gives puzzles of its size that can be reasoned out" {
  set_time_limit(2m)
  level = each(Level.gentle, Level.tricky, Level.fiendish)
  (picture, mirrors) = design(level, each(0, 1, 20270109))
  clues = notation.read(picture, mirrors)?.clues else panic("a design has one answer")
  expect clues.side == level.side and clues.mirrors.size == level.mirrors
  expect unsolved_cells(clues, level.foresight).is_empty()
}

// Saved games and shared addresses rely on this. If it has to change, give the levels new names.
test "a seed's puzzle stays the same" {
  expect design(:gentle, 1).0 == "..o#X ###o. o.o## ##.#o o..o."
}
