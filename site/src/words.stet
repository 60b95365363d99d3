// The sentences that the page puts together.
import ./clues { Clue }
import ./gems { gem }
import ./grid { Side, cell_name }
import ./mirror { Pair }

pub fn pair_name(pair: Pair, side: Side) -> Text {
  "{cell_name(pair.front, side)} and {cell_name(pair.back, side)}"
}

pub fn number_of(clue: Clue) -> Text { clue.number.map(number => "{number}") else "?" }

pub fn mirror_label(at: Int, clue: Clue) -> Text {
  count = clue.number.map(number => number.with_noun("lie", "lies")) else "no number"
  "{gem(at).title} mirror, {count}"
}
