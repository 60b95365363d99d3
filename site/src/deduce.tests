import ./clues { Lies }
import ./helpers { pattern_of }
import ./notation

fn reasons(picture: Str, mirrors: Str, foresight: Foresight = 0) -> List<(Int, Reason)> {
  clues = notation.read_clues(picture, mirrors) else panic("the mirrors fit")
  var known = starting_knowledge(clues)
  solve(clues, edit known, foresight).map(step => (step.mirror, step.reason))
}

test "a number settles a mirror's open pairs, and the last suspect is honest" {
  expect reasons("XoX #.# .#.", "B1|2x1? A2-3x1? A3-3x1") == [(1, :last_suspect), (2, :all_needed)]
  expect reasons("X#. o#. ...", "A2-3x1 C1|1x1? A3-1x1?")[0] == (0, :all_found)
}

test "once one mirror is proven honest, the others must lie" {
  expect reasons("XX X.", "A2-1x1? B1|2x1?") == [(1, :must_lie)]
}

test "two pairs that rise and fall together are settled by supposing" {
  // The first mirror links A to B in both rows, so A1-A2 and B1-B2 both match or both differ.
  (picture, mirrors) = ("X.X #.. ooo", "B1|2x1 A2-3x1 B3|1x1?")
  expect reasons(picture, mirrors) == [(0, :all_needed)]
  expect reasons(picture, mirrors, foresight: 1) == [
    (0, :all_needed),
    (1, :refuted(Refutation { followed: [], breach: :too_many(1) })),
    (1, :all_needed),
  ]
}

test "each step holds in every answer" (bits: u16, given: u8, shown: u8, foresight: Foresight) {
  patterns = List.filled_by(512, pattern_of)
  answer = patterns[bits % 512]
  var clues = notation.read_clues("... ... ...", `B1|2x1? A2-3x1? A3-3x1? A1\3x2? C1|3x1?`)
    else panic("the mirrors fit")
  for cell in 0..8 {
    if (given >> cell) & 1 == 1 { clues.givens[cell] = answer[cell] }
  }

  for at, edit clue in clues.mirrors {
    if (shown >> at) & 1 == 1 { clue.number = Lies.of(clue.lies(answer)) }
  }

  var known = starting_knowledge(clues)
  steps = solve(clues, edit known, foresight)
  for pattern in patterns.filter(candidate => clues.is_answer(candidate)) {
    for step in steps {
      expect step.pairs.all(pair => link_tie(pair, step.relation).holds_in(pattern))
    }
  }
}
