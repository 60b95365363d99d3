// Makes a puzzle for a pattern. It moves mirrors and givens about, looking for an arrangement that
// can be reasoned out from few givens. This only proposes, and Puzzle.checked has the last word.
import random { Rng }
import ./clues { Clues, Lies, Sketch }
import ./deduce { Foresight }
import ./grid { Cell, Shade, Side }
import ./mirror { Pair }
import ./placement { Placement }
import ./puzzle { Puzzle }

// `unnumbered` counts the honest mirror, and `effort` is how many changes are tried. Where the
// pattern isn't a picture, repainting it to suit the mirrors finds a good puzzle much sooner.
pub data Recipe {
  side: Side,
  mirrors: Int,
  unnumbered: Int,
  foresight: Foresight,
  effort: Int,
  may_repaint: Bool = false,
}

// The places that the honest mirror may take, and those that the others may.
data Workshop { recipe: Recipe, honest: List<Placement>, liars: List<Placement> }

// The first mirror is the honest one, and the others without numbers come next.
data Draft { pattern: List<Shade>, placements: List<Placement>, givens: Sketch }

// Returns none if this try came to nothing. Another may succeed.
pub fn attempt(recipe: Recipe, pattern: [Shade], edit rng: Rng) -> Puzzle? {
  // A mirror's gem depends only on where it stands.
  claim if result is some(puzzle) {
    heads = puzzle.clues.mirrors.map(clue => clue.mirror.head)
    every at in 1..heads.size {
      (heads[at - 1].row, heads[at - 1].column) < (heads[at].row, heads[at].column)
    }
  }

  // The givens alone catch no suspect lying.
  claim if result is some(puzzle) {
    givens = puzzle.clues.givens
    every clue in puzzle.clues.mirrors {
      clue.number is not none or every pair in clue.pairs {
        givens[pair.front] is none
          or givens[pair.back] is none
          or givens[pair.front] == givens[pair.back]
      }
    }
  }

  // Reasoning settles every cell, with no more foresight than was asked for.
  claim if result is some(puzzle) { unsolved_cells(puzzle.clues, recipe.foresight).is_empty() }

  workshop = Workshop(recipe, pattern)
  draft = try workshop.anneal(pattern, edit rng)
  var clues = workshop.clues_of(draft)
  if clues.mirrors.size < recipe.mirrors or extra_honest(clues, draft.pattern) > 0 { return none }

  // In reading order, a mirror's place in the list doesn't give away which one is honest.
  clues.mirrors.sort_by(clue => (clue.mirror.head.row, clue.mirror.head.column))
  settle_givens(edit clues, draft.pattern, recipe.foresight, edit rng)
  if not is_worth_playing(clues, recipe.foresight) { return none }
  Puzzle.checked(clues, draft.pattern)
}

fn Workshop.new(recipe: Recipe, pattern: [Shade]) -> Workshop {
  placements = placement.all(recipe.side)
  if recipe.may_repaint {
    large = placements.filter(it => it.clue.pairs.size >= 4)
    return Workshop { recipe, honest: large, liars: large }
  }

  Workshop {
    recipe,
    honest: placements.filter(it => it.clue.lies(pattern) == 0 and it.clue.pairs.size >= 3),
    liars: placements.filter(it => it.clue.lies(pattern) > 0),
  }
}

// A change for the worse is sometimes kept, though less often as time goes on.
fn Workshop.anneal(self, pattern: [Shade], edit rng: Rng) -> Draft? {
  var draft = Draft { pattern, placements: [], givens: List.filled(pattern.size, none) }
  draft.placements.push(try rng.choice(@honest))
  draft.make_first_honest()
  var cost = @cost(draft)
  for round in 0..@recipe.effort {
    changed = @vary(draft, edit rng) else continue
    new_cost = @cost(changed)
    temperature = 9.0 - 6.0 * F64(round) / F64(@recipe.effort)
    if rng.chance((F64(cost - new_cost) / temperature).exp()) {
      draft = changed
      cost = new_cost
    }
  }

  draft
}

fn Workshop.vary(self, take draft: Draft, edit rng: Rng) -> Draft? {
  if @recipe.may_repaint and rng.chance(0.4) {
    draft.repaint(edit rng)
  } else if rng.chance(0.35) {
    draft.change_givens(edit rng)
  } else {
    return @move_mirror(draft, edit rng)
  }

  draft
}

fn Draft.repaint(edit self, edit rng: Rng) {
  for _ in 0..rng.between(1, 2) {
    cell = rng.below(@pattern.size)
    @paint(cell, @pattern[cell].opposite())
  }
}

// The cell's reflection in the honest mirror is painted too, so that the mirror stays honest.
fn Draft.paint(edit self, cell: Cell, shade: Shade) {
  pair = @placements[0].clue.pairs.first_where(it => it.has(cell))
    else Pair { front: cell, back: cell }
  for painted in [pair.front, pair.back] {
    @pattern[painted] = shade
    if @givens[painted] is not none { @givens[painted] = shade }
  }
}

// This changes nothing in a picture, where only a mirror that's honest already can come first.
fn Draft.make_first_honest(edit self) {
  for pair in copy @placements[0].clue.pairs { @paint(pair.front, @pattern[pair.front]) }
}

fn Draft.change_givens(edit self, edit rng: Rng) {
  for _ in 0..rng.between(1, 2) {
    cell = rng.below(@pattern.size)
    @givens[cell] = if @givens[cell] is none { @pattern[cell] } else { none }
  }
}

// This adds a mirror instead, if the draft is short of them.
fn Workshop.move_mirror(self, take draft: Draft, edit rng: Rng) -> Draft? {
  slot = min(rng.below(@recipe.mirrors), draft.placements.size)
  if slot < draft.placements.size { _ = draft.placements.remove(slot) }
  choices = if slot == 0 { @honest[..] } else { @liars[..] }
  draft.placements.insert(slot, try find_room(choices, draft.placements, edit rng))
  if slot == 0 { draft.make_first_honest() }
  draft
}

fn find_room(choices: [Placement], others: [Placement], edit rng: Rng) -> Placement? {
  var is_taken = List.filled(placement.plot_count, false)
  for other in others {
    for plot in other.plots { is_taken[plot] = true }
  }

  for _ in 0..min(60, choices.size) {
    choice = choices[rng.below(choices.size)]
    if not choice.plots.any(plot => is_taken[plot]) { return choice }
  }

  none
}

fn Workshop.clues_of(self, draft: Draft) -> Clues {
  var mirrors = draft.placements.map(it => it.clue)
  for edit clue in mirrors[min(@recipe.unnumbered, mirrors.size)..] {
    clue.number = Lies.of(clue.lies(draft.pattern))
  }

  Clues { side: @recipe.side, mirrors, givens: draft.givens }
}

// A given costs 10, and a group of cells that's left unsolved a little more, since it will need
// one.
fn Workshop.cost(self, draft: Draft) -> Int {
  clues = @clues_of(draft)
  var known = deduce.starting_knowledge(clues)
  steps = deduce.solve(clues, edit known, @recipe.foresight)
  missing_mirrors = @recipe.mirrors - clues.mirrors.size

  // A few suppositions make a puzzle hard, but a long run of them is a chore.
  suppositions = steps.count(step => step.reason is :refuted(_))
  off_target = (suppositions - 2 * @recipe.foresight).abs()
  10 * clues.given_count()
    + 12 * known.count()
    + 90 * missing_mirrors
    + 12 * off_target
    + 60 * extra_honest(clues, draft.pattern)
    + dullness(clues)
}

// How many mirrors besides the first have been left with no lies by a repainting.
fn extra_honest(clues: Clues, pattern: [Shade]) -> Int {
  clues.mirrors[1..].count(clue => clue.lies(pattern) == 0)
}

fn dullness(clues: Clues) -> Int {
  // A mirror that reverses every pair is a welcome start, but more of them leave nothing to do.
  reversers = clues.mirrors.count(clue => clue.number == clue.pairs.size)
  diagonals = clues.mirrors.count(clue => clue.mirror.slant.is_diagonal())

  // The search would make the honest mirror the biggest suspect, and players would learn that.
  honest_size = clues.mirrors[0].pairs.size
  odd_sizes = clues.mirrors.count(clue => clue.number is none and clue.pairs.size != honest_size)

  30 * max(0, reversers - clues.side / 3)
    + 20 * max(0, clues.side / 3 - diagonals)
    + 20 * odd_sizes
    + 30 * suspects_given_away(clues)
}

// How many mirrors without numbers are caught lying by the givens alone.
fn suspects_given_away(clues: Clues) -> Int {
  clues.mirrors.count(
    clue => clue.number is none and clue.pairs.any(pair => {
      (front, back) = (clues.givens[pair.front], clues.givens[pair.back])
      front is not none and back is not none and front != back
    })
  )
}

// Adds givens until the puzzle can be solved, and then takes away all that it can do without.
fn settle_givens(edit clues: Clues, pattern: [Shade], foresight: Foresight, edit rng: Rng) {
  claim clues.mirrors == old clues.mirrors
  claim unsolved_cells(clues, foresight).is_empty()

  while rng.choice(unsolved_cells(clues, foresight)) is some(cell) {
    clues.givens[cell] = pattern[cell]
  }

  var cells = List.filled_by(pattern.size, cell => cell)
  rng.shuffle(edit cells)
  for cell in cells {
    invariant unsolved_cells(clues, foresight).is_empty()

    given = clues.givens[cell] else continue
    clues.givens[cell] = none
    if not unsolved_cells(clues, foresight).is_empty() { clues.givens[cell] = given }
  }
}

pub fn unsolved_cells(clues: Clues, foresight: Foresight) -> List<Cell> {
  var known = deduce.starting_knowledge(clues)
  _ = deduce.solve(clues, edit known, foresight)
  List
    .filled_by(clues.cell_count(), cell => cell)
    .filter(cell => deduce.known_shade(clues, known, cell) is none)
}

// The honest mirror has to start as a mystery, and a hard puzzle has to need its foresight.
fn is_worth_playing(clues: Clues, foresight: Foresight) -> Bool {
  suspects_given_away(clues) == 0 and (foresight == 0 or not unsolved_cells(clues, 0).is_empty())
}
