import random
import ./notation

fn made(seed: Int, foresight: Foresight) -> Puzzle {
  recipe = Recipe { side: 5, mirrors: 5, unnumbered: 2, foresight, effort: 600 }
  pattern = notation.read_pattern(".#... ##..# .#### .###. .#.#.")
  var rng = random.new(seed)
  for _ in 0..40 {
    if attempt(recipe, pattern, edit rng) is some(puzzle) { return puzzle }
  }

  panic("forty tries are plenty")
}

test "a puzzle follows its recipe, and needs the foresight that was asked for" {
  foresight = each(0, 1)
  clues = made(each(0..4), foresight).clues
  expect clues.mirrors.size == 5 and clues.mirrors.count(clue => clue.number is none) == 2
  expect unsolved_cells(clues, foresight).is_empty()
  expect unsolved_cells(clues, 0).is_empty() == (foresight == 0)
}

test "no given could be spared" {
  clues = made(each(0..4), 0).clues
  for cell, given in clues.givens {
    var fewer = copy clues
    fewer.givens[cell] = none
    expect given is none or not unsolved_cells(fewer, 0).is_empty()
  }
}

test "no two mirrors share a pair, or a place for their numbers" {
  mirrors = made(each(0..4), 0).clues.mirrors
  pairs = mirrors.flat_map(clue => clue.pairs).map(it => [it.front, it.back].sorted())
  expect Set.of(pairs).size == pairs.size
  expect Set.of(mirrors.map(clue => clue.mirror.head)).size == mirrors.size
}

test "a blank pattern gives no puzzle, since no mirror can lie about it" {
  var rng = random.new(1)
  recipe = Recipe { side: 4, mirrors: 3, unnumbered: 2, foresight: 0, effort: 100 }
  expect attempt(recipe, List.filled(16, Shade.white), edit rng) is none
}
