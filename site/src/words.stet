// The sentences that the page puts together.
import ./clues { Clue }
import ./game { Game }
import ./gems { gem }
import ./grid { Side, cell_name }
import ./mirror { Pair }
import ./reading { Reading }

pub fn pair_name(pair: Pair, side: Side) -> Text {
  "{cell_name(pair.front, side)} and {cell_name(pair.back, side)}"
}

// What's written on a mirror. The missing numbers are filled in once the game is won.
pub fn mirror_face(game: Game, at: Int) -> Text {
  clue = game.puzzle.clues.mirrors[at]
  if game.marks.trusted == at { return "★" }
  if game.is_won() { return "{clue.lies(game.puzzle.answer)}" }
  clue.number.map(number => "{number}") else "?"
}

pub fn mirror_label(at: Int, clue: Clue) -> Text {
  count = clue.number.map(number => number.with_noun("lie", "lies")) else "no number"
  "{gem(at).title} mirror, {count}"
}

pub fn standing(clue: Clue, reading: Reading) -> Text {
  size = clue.pairs.size
  Reading { differing, open, .. } = reading
  rule = match clue.number {
    some(1) => "Exactly 1 of its {size} pairs differs"
    some(number) if number == size => "All {size} of its pairs differ"
    some(number) => "Exactly {number} of its {size} pairs differ"
    none => ""
  }

  match reading.standing {
    :open => "{rule}. You've found {differing}, with {open} unknown."
    :met => "{rule}, just as you have it."
    :too_many => "{rule}, but you have {differing}."
    :too_few => "{rule}, but you've left room for only {differing + open}."
    :suspect => "It could be the honest one. No lie so far, with {open} of {size} pairs unknown."
    :spotless => "As you have it, all {size} of its pairs match."
    :caught => "You've caught it in a lie, so it isn't the honest one."
  }
}
