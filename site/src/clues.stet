// What a player is told, and what it takes for a pattern to answer it.
import ./grid { Cell, Shade, Side }
import ./mirror { Mirror, Pair }

// A mirror that shows its number is never the honest one.
pub type Lies = Int where it >= 1

// A grid that's partly shaded.
pub type Sketch = List<Shade?>

pub type Clue { pub readonly mirror: Mirror, pub readonly pairs: List<Pair>, pub number: Lies? }

pub fn Clue.new(mirror: Mirror, side: Side, number: Lies?) -> Clue {
  require mirror.fits(side)
  claim result.mirror == mirror and result.pairs == mirror.pairs(side) and result.number == number

  Clue { mirror, pairs: mirror.pairs(side), number }
}

// How many of the mirror's pairs differ in this pattern.
pub fn Clue.lies(self, pattern: [Shade]) -> Int {
  @pairs.count(pair => pattern[pair.front] != pattern[pair.back])
}

pub data Clues { side: Side, mirrors: List<Clue>, givens: Sketch }

pub fn Clues.cell_count(self) -> Int { @side * @side }

pub fn Clues.given_count(self) -> Int { @givens.count(given => given is not none) }

pub fn Clues.has_pair(self, pair: Pair) -> Bool { @mirrors.any(clue => clue.pairs.has(pair)) }

// The mirror that pairs these two cells, and the pair as that mirror has it.
pub fn Clues.pair_between(self, a: Cell, b: Cell) -> (Int, Pair)? {
  claim match result {
    some((at, found)) => 0 <= at < @mirrors.size
      and @mirrors[at].pairs.has(found)
      and (a == b or found == Pair { front: a, back: b } or found == Pair { front: b, back: a })
    none => not @has_pair(Pair { front: a, back: b }) and not @has_pair(Pair { front: b, back: a })
  }

  for at, clue in @mirrors {
    if clue.pairs.first_where(pair => pair.has(a) and pair.has(b)) is some(found) {
      return (at, found)
    }
  }

  none
}

pub fn Clues.is_unnumbered(self, at: Int) -> Bool {
  0 <= at < @mirrors.size and @mirrors[at].number is none
}

// Whether the pattern has every shade that the sketch has.
pub fn completes(pattern: [Shade], sketch: [Shade?]) -> Bool {
  pattern.size == sketch.size
    and every cell in 0..sketch.size { sketch[cell] is none or sketch[cell] == pattern[cell] }
}

// These are all of the puzzle's rules.
pub fn Clues.is_answer(self, pattern: [Shade]) -> Bool {
  completes(pattern, @givens)
    and @mirrors.all(clue => clue.number is none or clue.number == clue.lies(pattern))
    and @mirrors.count(clue => clue.lies(pattern) == 0) == 1
}
