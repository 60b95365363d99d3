// A search of every pattern, which shows that a puzzle has no second answer. It shares nothing with
// the reasoning that makes puzzles and gives hints, so a mistake there can't let a bad puzzle by.
import ./clues { Clue, Clues, Sketch, completes }
import ./grid { Cell, Shade }
import ./mirror { Pair }

// Whether some answer other than this one completes the sketch.
pub fn has_rival(clues: Clues, answer: [Shade], sketch: [Shade?]) -> Bool {
  claim result or every other: List<Shade> {
    if completes(other, sketch) and clues.is_answer(other) { other == answer }
  }

  if not could_fit(clues, sketch) { return false }
  cell = choose_cell(clues, sketch) else {
    pattern = sketch.map(shade => shade else Shade.white)
    return pattern != answer and clues.is_answer(pattern)
  }

  has_rival(clues, answer, with_shade(sketch, cell, :black))
    or has_rival(clues, answer, with_shade(sketch, cell, :white))
}

fn with_shade(sketch: [Shade?], cell: Cell, shade: Shade) -> Sketch {
  var shaded: Sketch = sketch
  shaded[cell] = shade
  shaded
}

// This is false only if no way of finishing the sketch is an answer.
fn could_fit(clues: Clues, sketch: [Shade?]) -> Bool {
  claim result
    or every other: List<Shade> { not (completes(other, sketch) and clues.is_answer(other)) }

  clues.mirrors.all(clue => could_reach_number(clue, sketch))
    and clues.mirrors.any(clue => clue.number is none and fewest_lies(clue, sketch) == 0)
    and clues.mirrors.count(clue => most_lies(clue, sketch) == 0) <= 1
}

fn could_reach_number(clue: Clue, sketch: [Shade?]) -> Bool {
  number = clue.number else return true
  fewest_lies(clue, sketch) <= number <= most_lies(clue, sketch)
}

fn fewest_lies(clue: Clue, sketch: [Shade?]) -> Int {
  clue.pairs.count(pair => is_shaded(pair, sketch) and sketch[pair.front] != sketch[pair.back])
}

fn most_lies(clue: Clue, sketch: [Shade?]) -> Int {
  clue.pairs.count(pair => not is_shaded(pair, sketch) or sketch[pair.front] != sketch[pair.back])
}

fn is_shaded(pair: Pair, sketch: [Shade?]) -> Bool {
  sketch[pair.front] is not none and sketch[pair.back] is not none
}

// Any blank cell would do, but one that nearly finishes a mirror meets a dead end soonest.
fn choose_cell(clues: Clues, sketch: [Shade?]) -> Cell? {
  claim match result {
    some(cell) => 0 <= cell < sketch.size and sketch[cell] is none
    none => every shade in sketch { shade is not none }
  }

  var best = try sketch.find(none), fewest_open = sketch.size
  for clue in clues.mirrors {
    pair = clue.pairs.first_where(pair => not is_shaded(pair, sketch)) else continue
    open = clue.pairs.count(other => not is_shaded(other, sketch))
    if open < fewest_open {
      fewest_open = open
      best = if sketch[pair.front] is none { pair.front } else { pair.back }
    }
  }

  best
}
