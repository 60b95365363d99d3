// The next thing that a player could do, and why. The answer is used only to spot their mistakes.
import ./circles
import ./deduce { Step }
import ./game { Game, Move }
import ./grid { Cell, Shade }
import ./mirror { Pair }
import ./reading
import ./ties { Tie }

pub type Advice =
  | wrong_shade(Cell)
  | wrong_link(Pair)
  | wrong_trust
  | follow
  | chained(List<Tie>)
  | reasoned(Step)
  | name_it

// The moves act on the advice, and the mirror is the one to look at meanwhile.
pub data Hint { advice: Advice, mirror: Int?, moves: List<Move> }

// The move makes a mark that's true of the answer, or rubs out one that isn't.
spec fn helps(move: Move, game: Game) -> Bool {
  answer = game.puzzle.answer
  match move {
    :shade(cell, some(shade)) => 0 <= cell < answer.size and shade == answer[cell]
    :shade(cell, none) => 0 <= cell < answer.size
      and game.marks.shades[cell] is not none
      and game.marks.shades[cell] != answer[cell]
    :link(pair, some(relation)) =>
      Tie { from: pair.front, to: pair.back, relation }.is_true_of(answer)
    :link(pair, none) => any link in game.marks.links {
      link.pair == pair
        and not Tie { from: pair.front, to: pair.back, relation: link.relation }.is_true_of(answer)
    }
    :trust(some(at)) => at == game.puzzle.honest
    :trust(none) => game.marks.trusted is not none and game.marks.trusted != game.puzzle.honest
  }
}

spec fn Hint.is_right(self, game: Game) -> Bool {
  every move in @moves { helps(move, game) }
}

pub fn next(game: Game) -> Hint? {
  claim (result is none) == game.is_won()
  claim if result is some(given) { given.is_right(game) }

  if game.is_won() { return none }
  if mistake(game) is some(found) { return found }
  if link_to_follow(game) is some(found) { return found }
  if chained_pair(game) is some(found) { return found }
  if game.has_pattern() {
    return Hint {
      advice: :name_it,
      mirror: game.puzzle.honest,
      moves: [:trust(game.puzzle.honest)],
    }
  }

  step = deduce.next_step(game.puzzle.clues, game.knowledge(), deduce.most_foresight)
    else panic("every puzzle yields to reasoning")
  var moves = step.pairs.map(pair => Move.link(pair, step.relation))
  if step.reason == :last_suspect { moves.push(:trust(step.mirror)) }
  Hint { mirror: step.mirror, moves, advice: :reasoned(step) }
}

pub fn Hint.is_about_mistake(self) -> Bool {
  @advice is :wrong_shade(_) | :wrong_link(_) | :wrong_trust
}

// Whether a hint that was given in one position is still worth showing in another.
pub fn Hint.still_applies(self, given_in: Game, now: Game) -> Bool {
  // Whatever followed from the marks then follows from them now.
  claim every pattern: List<Shade> {
    if result and now.marks.are_kept_by(pattern) { given_in.marks.are_kept_by(pattern) }
  }

  // So it's still safe to carry out.
  claim if result and now.puzzle == given_in.puzzle and @is_right(given_in) { @is_right(now) }

  now.marks.include(given_in.marks)
    and not (@is_about_mistake() or @is_carried_out(now) or now.is_won())
}

// Shading both cells of a pair does as well as linking them.
fn Hint.is_carried_out(self, game: Game) -> Bool {
  @moves.all(move => match move {
    :shade(cell, shade) => game.marks.shades[cell] == shade
    :link(pair, relation) => reading.relation_shown(game, pair) == relation
    :trust(at) => game.marks.trusted == at
  })
}

// The cells to point out on the board. Several pairs are plain enough from their empty beads.
pub fn Hint.cells(self) -> List<Cell> {
  if @advice is :chained(links) { return [links[0].from] + links.map(link => link.to) }
  if @advice is :reasoned(step) and step.pairs.size > 1 { return [] }
  @moves.flat_map(move => match move {
    :shade(cell, _) => List.filled(1, cell)
    :link(pair, _) => [pair.front, pair.back]
    :trust(_) => []
  })
}

fn mistake(game: Game) -> Hint? {
  claim if result is some(given) {
    given.is_right(game)
  } else {
    game.marks.are_kept_by(game.puzzle.answer)
  }

  answer = game.puzzle.answer
  for link in game.marks.links {
    if deduce.link(link.pair, link.relation).holds_in(answer) { continue }
    mirror = game.puzzle.clues.pair_between(link.pair.front, link.pair.back).map(found => found.0)
    return Hint { advice: :wrong_link(link.pair), mirror, moves: [:link(link.pair, none)] }
  }

  for cell, shade in game.marks.shades {
    if shade == answer[cell].opposite() {
      return Hint { advice: :wrong_shade(cell), mirror: none, moves: [:shade(cell, none)] }
    }
  }

  trusted = try game.marks.trusted
  if trusted == game.puzzle.honest { return none }
  Hint { advice: :wrong_trust, mirror: trusted, moves: [:trust(none)] }
}

fn link_to_follow(game: Game) -> Hint? {
  proved require game.marks.are_kept_by(game.puzzle.answer)
  claim if result is some(given) { given.is_right(game) }

  for at, clue in game.puzzle.clues.mirrors {
    moves = clue.pairs.filter_map(pair => shade_across(game, pair))
    if not moves.is_empty() { return Hint { advice: :follow, mirror: at, moves } }
  }

  none
}

fn shade_across(game: Game, pair: Pair) -> Move? {
  proved require game.marks.are_kept_by(game.puzzle.answer)
  claim if result is some(move) { helps(move, game) }

  relation = try game.link_on(pair)
  (blank, shade) = match (game.marks.shades[pair.front], game.marks.shades[pair.back]) {
    (some(front), none) => (pair.back, front)
    (none, some(back)) => (pair.front, back)
    else => return none
  }

  :shade(blank, if relation == :same { shade } else { shade.opposite() })
}

// A pair that the player's other links settle, though its bead doesn't show it yet.
fn chained_pair(game: Game) -> Hint? {
  proved require game.marks.are_kept_by(game.puzzle.answer)
  claim if result is some(given) { given.is_right(game) }

  known = game.knowledge()
  for at, clue in game.puzzle.clues.mirrors {
    for pair in clue.pairs {
      if reading.relation_shown(game, pair) is not none { continue }
      relation = known.relation(pair.front, pair.back) else continue
      links = circles.shortest_chain(known.shades.size, game.ties(), pair.front, pair.back)
        else panic("related cells have a chain between them")
      return Hint { advice: :chained(links), mirror: at, moves: [:link(pair, relation)] }
    }
  }

  none
}
