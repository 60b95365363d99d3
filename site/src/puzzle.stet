// A puzzle that's fit to play. The only way to get one is to pass the checks here.
import ./clues { Clues }
import ./grid { Shade }
import ./rivals

pub type Puzzle {
  pub readonly clues: Clues,
  pub readonly answer: List<Shade>,
  // The honest mirror's place in the list of mirrors.
  pub readonly honest: Int,
}
  // There's one answer, and no other.
  claim @clues.is_answer(@answer)
  claim every other: List<Shade> {
    if @clues.is_answer(other) { other == @answer }
  }
  // Exactly one mirror has no mismatches, and its number is missing.
  claim 0 <= @honest < @clues.mirrors.size and @clues.mirrors[@honest].number is none
  claim every at, clue in @clues.mirrors { (clue.lies(@answer) == 0) == (at == @honest) }
  // Some cells are given.
  claim any given in @clues.givens { given is not none }

// Returns none unless `answer` is the one answer to the clues.
pub fn Puzzle.checked(take clues: Clues, take answer: List<Shade>) -> Puzzle? {
  claim if result is some(puzzle) { puzzle.clues == clues and puzzle.answer == answer }

  if clues.givens.all(given => given is none) or not clues.is_answer(answer) { return none }
  if rivals.has_rival(clues, answer, clues.givens) { return none }
  honest = try clues.mirrors.find_where(clue => clue.lies(answer) == 0)
  Puzzle { clues, answer, honest }
}

// Swapping black and white never makes a second answer.
pub proof fn negative_is_no_answer(puzzle: Puzzle) {
  claim not puzzle.clues.is_answer(puzzle.answer.map(shade => shade.opposite()))
}
