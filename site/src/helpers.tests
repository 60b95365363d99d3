// Most tests play the first exhibit, Stairs. Its givens are in capitals.
//
//        A B C D     Ruby   ?  B1-A2 C1-A3 C2-B3               is honest
//     1  W w w B     Amber  ?  A1-B1 A2-B2 A3-B3               lies about the last
//     2  w w b b     Lime   5  B1-D3 C1-D2 A2-C4 B2-C3 A3-B4
//     3  w b B b     Sky    1  A3-A4 B3-B4 C3-C4 D3-D4         lies about the first
//     4  B B b b
import codec
import random { Rng }
import sha256
import ./endless { Level }
import ./gallery
import ./game { Game, Move }
import ./grid { Cell, Shade }
import ./hint
import ./hint_words
import ./mirror { Pair }
import ./notation
import ./puzzle { Puzzle }
import ./reading
import ./ties { Relation }

pub fn cell(name: Str) -> Cell { (Int(name[1]) - Int('1')) * 4 + Int(name[0]) - Int('A') }

pub fn pair(name: Str) -> Pair { Pair { front: cell(name[..2]), back: cell(name[3..]) } }

pub fn shade(name: Str, color: Shade) -> Move { :shade(cell(name), color) }

pub fn link(name: Str, relation: Relation) -> Move { :link(pair(name), relation) }

pub fn stairs_after(moves: [Move]) -> Game {
  var game = Game(gallery.exhibits[0].puzzle())
  for move in moves { game.play(move) }

  game
}

pub fn stairs_pattern() -> List<Move> {
  ["B1", "C1", "A2", "B2", "A3"].map(name => shade(name, :white))
    + ["C2", "D2", "B3", "D3", "C4", "D4"].map(name => shade(name, :black))
}

// The 512 ways to shade a grid of three by three, by number.
pub fn pattern_of(bits: Int) -> List<Shade> {
  List.filled_by(9, cell => if (bits >> cell) & 1 == 1 { Shade.black } else { :white })
}

// Makes or rubs out any shade, link or trust, right or wrong.
pub fn random_move(game: Game, edit rng: Rng) -> Move {
  clues = game.puzzle.clues
  pairs = clues.mirrors.flat_map(clue => clue.pairs)
  suspects = List.filled_by(clues.mirrors.size, at => at).filter(at => clues.is_unnumbered(at))
  match rng.below(9) {
    0..=3 => :shade(rng.below(clues.cell_count()), Shade.all.get(rng.below(3)))
    4..=7 => :link(pairs[rng.below(pairs.size)], Relation.all.get(rng.below(3)))
    else => :trust(suspects.get(rng.below(suspects.size + 1)))
  }
}

// A short text that changes if any of these pictures or lists of mirrors does.
pub fn fingerprint(designs: [(Text, Text)]) -> Text {
  written = designs.map(((picture, mirrors)) => "{picture}: {mirrors}").join("\n")
  codec.hex(sha256.sha256(written)[..8])
}

pub fn designed(level: Level, seed: Int) -> Puzzle {
  (picture, mirrors) = endless.design(level, seed)
  notation.read(picture, mirrors) else panic("a design has one answer")
}

// At the start there are several suspects, and the givens have neither caught nor cleared any.
pub fn expect_mystery(puzzle: Puzzle) {
  suspects = reading.of_mirrors(Game(puzzle)).count(it => it.standing == :suspect)
  expect suspects >= 2 and suspects == puzzle.clues.mirrors.count(clue => clue.number is none)
}

// No gem is honest half of the time, nor the first or last suspect more than three times in four.
// That lets by the leans that README.md gives.
pub fn expect_no_habit(puzzles: [Puzzle]) {
  for at in 0..10 {
    expect puzzles.count(it => it.honest == at) * 2 < puzzles.size
  }

  firsts =
    puzzles.count(it => it.clues.mirrors.find_where(clue => clue.number is none) == it.honest)
  lasts =
    puzzles.count(it => it.clues.mirrors.find_last_where(clue => clue.number is none) == it.honest)
  expect firsts * 4 <= puzzles.size * 3 and lasts * 4 <= puzzles.size * 3
}

// The next hint, as the page's notice would give it.
pub fn hint_for(game: Game) -> Text {
  (heading, detail) = hint_words.describe(game, hint.next(game) else panic("the game isn't won"))
  "{heading} | {detail}"
}

// Whether every earlier mark is still on the board. It's kept apart from `Marks.include`, which it
// checks.
pub fn is_still_on(board: Game, earlier: Game) -> Bool {
  earlier.marks.links.all(made => board.marks.links.has(made))
    and (earlier.marks.trusted is none or earlier.marks.trusted == board.marks.trusted)
    and every cell, shade in earlier.marks.shades {
      shade is none or board.marks.shades[cell] == shade
    }
}
