// A puzzle that's fit to play. The only way to get one is to pass the checks here.
import ./clues { Clue, Clues }
import ./gems { Gem }
import ./grid { Shade, Side, spot_of }
import ./mirror { Pair }
import ./rivals

pub type Puzzle {
  pub readonly clues: Clues,
  pub readonly answer: List<Shade>,
  // The honest mirror's place in the list of mirrors.
  pub readonly honest: Int,
}
  // The cells fill the grid, and each mirror has just its own pairs on that grid.
  claim @clues.givens.size == @clues.side * @clues.side and @answer.size == @clues.givens.size
  claim every clue in @clues.mirrors {
    clue.mirror.fits(@clues.side) and clue.pairs == clue.mirror.pairs(@clues.side)
  }
  claim every clue in @clues.mirrors { clue.pairs.size > 0 }
  // Each mirror has a gem, a place for its number, and pairs that no other mirror has.
  claim @clues.mirrors.size <= Gem.all.size
  claim every i, a in @clues.mirrors {
    every j, b in @clues.mirrors {
      i == j or (a.mirror.head != b.mirror.head and share_no_pair(a, b))
    }
  }
  // There's one answer, and no other.
  claim @clues.is_answer(@answer)
  claim every other: List<Shade> {
    if @clues.is_answer(other) { other == @answer }
  }
  // Exactly one mirror has no mismatches, and its number is missing.
  claim 0 <= @honest < @clues.mirrors.size and @clues.mirrors[@honest].number is none
  claim every at, clue in @clues.mirrors { (clue.lies(@answer) == 0) == (at == @honest) }
  // Some cells are given.
  claim any given in @clues.givens { given is not none }

spec fn share_no_pair(a: Clue, b: Clue) -> Bool {
  every pair in a.pairs {
    not b.pairs.has(pair) and not b.pairs.has(Pair { front: pair.back, back: pair.front })
  }
}

// Returns none unless the clues can be put on a board, and `answer` is their one answer.
pub fn Puzzle.checked(take clues: Clues, take answer: List<Shade>) -> Puzzle? {
  claim if result is some(puzzle) { puzzle.clues == clues and puzzle.answer == answer }

  if not fits_board(clues) { return none }
  if clues.givens.all(given => given is none) or not clues.is_answer(answer) { return none }
  if rivals.has_rival(clues, answer, clues.givens) { return none }
  honest = try clues.mirrors.find_where(clue => clue.lies(answer) == 0)
  Puzzle { clues, answer, honest }
}

fn fits_board(clues: Clues) -> Bool {
  clues.givens.size == clues.cell_count()
    and clues.mirrors.size <= Gem.all.size
    and clues.mirrors.all(clue => is_made_for(clue, clues.side))
    and every later, clue in clues.mirrors {
      clues.mirrors[..later].all(earlier => not crowd(earlier, clue))
    }
}

fn is_made_for(clue: Clue, side: Side) -> Bool {
  clue.mirror.fits(side) and not clue.pairs.is_empty() and clue.pairs == clue.mirror.pairs(side)
}

fn crowd(a: Clue, b: Clue) -> Bool {
  a.mirror.head == b.mirror.head
    or a.pairs.any(pair => b.pairs.any(other => other.has(pair.front) and other.has(pair.back)))
}

// What a player would see: the honest mirror is the only one that shows each cell of its patch
// truly.
pub proof fn only_the_honest_one_reflects(puzzle: Puzzle, at: Int) {
  require 0 <= at < puzzle.clues.mirrors.size

  spec side = puzzle.clues.side
  spec glass = puzzle.clues.mirrors[at].mirror
  claim (at == puzzle.honest) == every cell in 0..side * side {
    spot = spot_of(cell, side)
    if glass.faces(spot) {
      puzzle.answer[cell] == puzzle.answer[glass.reflect(spot).cell(side)]
    }
  }

  spec clue = puzzle.clues.mirrors[at]
  if clue.pairs.first_where(pair => puzzle.answer[pair.front] != puzzle.answer[pair.back])
      is some(lie) {
    prove glass.faces(spot_of(lie.front, side))
    prove glass.reflect(spot_of(lie.front, side)).cell(side) == lie.back
  }
}

// The givens and the numbers are true. This doesn't go through `is_answer`, which the check uses.
pub proof fn clues_are_true(puzzle: Puzzle) {
  spec answer = puzzle.answer
  claim every cell, given in puzzle.clues.givens { given is none or given == answer[cell] }
  claim every clue in puzzle.clues.mirrors {
    if clue.number is some(number) {
      number == clue.pairs.count(pair => answer[pair.front] != answer[pair.back])
    }
  }
}

// Swapping black and white never makes a second answer.
pub proof fn negative_is_no_answer(puzzle: Puzzle) {
  claim not puzzle.clues.is_answer(puzzle.answer.map(shade => shade.opposite()))
}
