import ./helpers { pattern_of }
import ./notation

test "clues with two answers are refused" {
  // Without B1, either of the first two mirrors could be the honest one.
  expect notation.read("X.X #.# .#.", "B1|2x1? A2-3x1? A3-3x1") is none
  expect notation.read("XoX #.# .#.", "B1|2x1? A2-3x1? A3-3x1") is not none
}

test "clues with no given cell are refused" {
  expect notation.read("#. #.", "B1|2x1 A2-2x1?") is none
  expect notation.read("X. #.", "B1|2x1 A2-2x1?") is not none
}

test "clues with no honest mirror, or two, are refused" {
  expect notation.read("Xo oX", "B1|2x1? A2-2x1?") is none
  expect notation.read("XX XX", "B1|2x1? A2-2x1?") is none
  expect notation.read("XX oo", "B1|2x1? A2-2x1?") is not none
}

test "clues that were made for a grid of another size are refused" {
  good = notation.read("XX oo", "B1|2x1? A2-2x1?") else panic("it has one answer")
  expect Puzzle.checked(good.clues, good.answer) is not none
  expect Puzzle.checked(Clues { ..good.clues, side: 3 }, good.answer) is none

  longer = Clues { ..good.clues, givens: good.clues.givens + [some(Shade.white)] }
  expect Puzzle.checked(longer, good.answer + [Shade.white]) is none

  // The second mirror would pair A1 with B2, and B1 with a cell that isn't there.
  var stretched = copy good.clues
  stretched.mirrors[1] = Clue(stretched.mirrors[1].mirror, 3, none)
  expect Puzzle.checked(stretched, good.answer) is none
}

test "a mirror that faces nothing isn't honest, and is refused" {
  expect notation.read("Xo oX", `B1|2x1? A1\1x1?`) is none
}

test "mirrors that share a pair, or a place for their numbers, are refused" {
  picture = "XoX XoX oXo"
  expect notation.read(picture, "A2-3x1? B1|2x1 B3|1x1") is not none
  expect notation.read(picture, "A2-3x1? B1|2x1 B2|2x1") is none
  expect notation.read(picture, "B2-2x1? B1|1x1 B3|1x1") is not none
  expect notation.read(picture, "B2-2x1? B2|1x1 B3|1x1") is none
}

test "there are no more mirrors than gems" {
  picture = "XoXo XoXo XoXo XoXo"
  ten = "A2-1x1? B1|1x1 C1|1x1 D1|1x1 B2|1x1 C2|1x1 D2|1x1 B3|1x1 C3|1x1 D3|1x1"
  expect notation.read(picture, ten) is not none
  expect notation.read(picture, "{ten} B4|1x1") is none
}

// The claims show that no bad puzzle gets in. This shows that no good one is kept out.
test "clues are accepted just when one of all 512 patterns answers them" (given: u8, shown: u8) {
  var clues = notation.read_clues("#.# #.# .##", `B1|2x1 A2-3x1? A3-3x1 A1\3x2 C1|3x1`)
    else panic("the mirrors fit")
  answer = notation.read_pattern("#.# #.# .##")
  for cell in 0..8 {
    if (given >> cell) & 1 == 1 { clues.givens[cell] = answer[cell] }
  }

  for at in 0..5 {
    if (shown >> at) & 1 == 0 { clues.mirrors[at].number = none }
  }

  answers = List.filled_by(512, pattern_of).count(pattern => clues.is_answer(pattern))
  expect (Puzzle.checked(clues, answer) is not none) == (answers == 1)
}
