// Puzzles made from a seed. The same seed always gives the same puzzle, so it can be shared.
import random { Rng }
import ./compose { Recipe }
import ./deduce { Foresight }
import ./grid { Shade, Side }
import ./notation
import ./puzzle { Puzzle }

const most_given_percent = 42

pub table Level | title: Str | side: Side | mirrors: Int | unnumbered: Int | foresight: Foresight {
  gentle        | "Gentle"   | 5          | 6            | 2               | 0
  tricky        | "Tricky"   | 6          | 8            | 3               | 1
  fiendish      | "Fiendish" | 7          | 10           | 3               | 1
}

// Returns the puzzle in notation, since a Puzzle can't leave Wasm. About half of all attempts
// succeed.
export fn design(level: Level, seed: Int) -> (Text, Text) {
  var rng = random.new(seed)
  loop {
    if attempt(level, edit rng) is some(puzzle) { return notation.write(puzzle) }
  }
}

fn attempt(level: Level, edit rng: Rng) -> Puzzle? {
  side = level.side
  pattern = List.filled_by(side * side, _ => if rng.chance(0.5) { Shade.black } else { :white })
  recipe = Recipe {
    side,
    mirrors: level.mirrors,
    unnumbered: level.unnumbered,
    foresight: level.foresight,
    effort: 4000,
    may_repaint: true,
  }

  puzzle = try compose.attempt(recipe, pattern, edit rng)
  if puzzle.clues.given_count() * 100 > pattern.size * most_given_percent { return none }
  puzzle
}
