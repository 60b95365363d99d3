// The next thing that a player could do, and why. The answer is used only to spot their slips,
// which are their wrong marks, and not in a trial.
import ./circles
import ./deduce { Foresight, Step }
import ./game { Game, Move }
import ./grid { Cell, Shade }
import ./mirror { Pair }
import ./position { Position }
import ./reading
import ./ties { Tie }
import ./trial { Trial }
import ./verdict

// Why a trial has no next step.
pub type Obstacle = no_supposition | alarm | no_plain_step

pub type Advice =
  | wrong_shade(Cell)
  | wrong_link(Pair)
  | wrong_trust
  | follow
  | chained(List<Tie>)
  | reasoned(Step)
  | trust_it
  | stuck(Obstacle)

// The moves act on the advice, and the mirror is the one to look at meanwhile.
pub data Hint { advice: Advice, mirror: Int?, moves: List<Move> }

// The move makes a mark that's true of the answer, or rubs out one that isn't.
spec fn helps(move: Move, game: Game) -> Bool {
  answer = game.puzzle.answer
  match move {
    :shade(cell, some(shade)) => 0 <= cell < answer.size and shade == answer[cell]
    :shade(cell, none) => 0 <= cell < answer.size
      and game.marks.shades[cell] is not none
      and game.marks.shades[cell] != answer[cell]
    :link(pair, some(relation)) =>
      Tie { from: pair.front, to: pair.back, relation }.is_true_of(answer)
    :link(pair, none) => any link in game.marks.links {
      link.pair == pair
        and not Tie { from: pair.front, to: pair.back, relation: link.relation }.is_true_of(answer)
    }
    :trust(some(at)) => at == game.puzzle.honest
    :trust(none) => game.marks.trusted is not none and game.marks.trusted != game.puzzle.honest
  }
}

spec fn Hint.is_right(self, game: Game) -> Bool {
  every move in @moves { helps(move, game) }
}

pub fn next(game: Game) -> Hint? {
  claim (result is none) == game.is_won()
  claim if result is some(given) { given.is_right(game) }
  claim if result is some(given) and given.is_about_slip() {
    given.moves.first() is some(:shade(_, none) | :link(_, none) | :trust(none))
  }

  if game.is_won() { return none }
  if first_slip(game) is some(found) { return found }
  from_marks(game, deduce.most_foresight) else panic("every puzzle yields to reasoning")
}

pub fn next_in(position: Position) -> Hint? {
  match position {
    :plain(game) => next(game)
    :trying(trial) => in_trial(trial)
  }
}

fn in_trial(trial: Trial) -> Hint {
  claim not result.is_about_slip()
  claim if trial.board.marks.are_kept_by(trial.board.puzzle.answer) { result.is_right(trial.board) }

  if trial.supposition is none { return stuck(:no_supposition) }
  if verdict.of(trial.board).is_alarm() { return stuck(:alarm) }
  from_marks(trial.board, 0) else stuck(:no_plain_step)
}

fn stuck(obstacle: Obstacle) -> Hint { Hint { advice: :stuck(obstacle), mirror: none, moves: [] } }

// The next step from marks that set off no alarm. It takes them as they are, right or wrong.
fn from_marks(game: Game, foresight: Foresight) -> Hint? {
  claim if result is some(given) {
    not given.is_about_slip()
      and if game.marks.are_kept_by(game.puzzle.answer) { given.is_right(game) }
  }

  if link_to_follow(game) is some(found) { return found }
  if chained_pair(game) is some(found) { return found }
  if not game.marks.shades.has(none) {
    spotless = try reading.of_mirrors(game).find_where(it => it.standing == :spotless)
    prove if game.marks.are_kept_by(game.puzzle.answer) { spotless == game.puzzle.honest } by {
      reading.right_marks_read_well(game, spotless)
    }

    return Hint { advice: :trust_it, mirror: spotless, moves: [:trust(spotless)] }
  }

  step = try deduce.next_step(game.puzzle.clues, game.knowledge(), foresight)
  var moves = step.pairs.map(pair => Move.link(pair, step.relation))
  if step.reason == :last_suspect { moves.push(:trust(step.mirror)) }
  Hint { mirror: step.mirror, moves, advice: :reasoned(step) }
}

pub fn Hint.is_about_slip(self) -> Bool {
  @advice is :wrong_shade(_) | :wrong_link(_) | :wrong_trust
}

// Whether it's a kind of hint that's given at an alarm. Outside a trial that's one about a slip.
pub fn Hint.deals_with_alarms(self) -> Bool { @is_about_slip() or @advice == :stuck(:alarm) }

// Whether a hint that was given in one position is still worth showing in another.
pub fn Hint.still_applies(self, given_in: Position, now: Position) -> Bool {
  spec before = given_in.board()
  spec board = now.board()

  // Whatever followed from the marks then follows from them now.
  claim every pattern: List<Shade> {
    if result and board.marks.are_kept_by(pattern) { before.marks.are_kept_by(pattern) }
  }

  // So it's still safe to carry out.
  claim if result and board.puzzle == before.puzzle and @is_right(before) { @is_right(board) }

  // A trial's hint is only as good as the supposition, so it mustn't outlast the trial.
  claim if result { (now is :trying(_)) == (given_in is :trying(_)) }

  now.supposes_as(given_in)
    and now.board().marks.include(given_in.board().marks)
    and not (@is_carried_out(now.board()) or now.board().is_won())
}

// A hint never makes a wrong sure mark, or rubs out a right one, however long it has been showing.
// In a trial it touches no sure mark unless it wins, which leaves just the answer.
pub proof fn spoils_no_sure_mark(asked: Position, given: Hint, now: Position) {
  require next_in(asked) == given, now.board().puzzle == asked.board().puzzle
  require now == asked or given.still_applies(asked, now)

  spec sure = now.after(given.moves).sure()
  claim match now {
    :plain(game) => given.is_right(game)
    :trying(trial) => sure == trial.sure or (sure.is_won() and sure.marks.links.is_empty())
  }
}

// While marks are only added, a hint goes only once its step is taken. That never mends a slip.
pub proof fn stays_while_marks_are_added(asked: Game, given: Hint, now: Game) {
  require next(asked) == given, now.puzzle == asked.puzzle
  require now.marks.include(asked.marks), not now.is_won()

  claim if given.still_applies(:plain(asked), :plain(now)) returns stays {
    stays or (not given.is_about_slip() and given.is_carried_out(now))
  }

  prove if given.is_about_slip() { helps(given.moves[0], now) and not given.is_carried_out(now) }
}

// Shading both cells of a pair does as well as linking them.
fn Hint.is_carried_out(self, game: Game) -> Bool {
  @moves.all(move => match move {
    :shade(cell, shade) => game.marks.shades[cell] == shade
    :link(pair, relation) => reading.relation_shown(game, pair) == relation
    :trust(at) => game.marks.trusted == at
  })
}

// The link that a "Suppose…" hint tries.
pub fn Hint.supposed_link(self) -> Move? {
  :reasoned(step) = @advice else return none
  if step.reason is :refuted(_) { :link(step.pairs[0], step.relation.other()) } else { none }
}

// The cells to point out on the board. Several pairs are plain enough from their empty beads.
pub fn Hint.cells(self) -> List<Cell> {
  if @advice is :chained(links) { return [links[0].from] + links.map(link => link.to) }
  if @advice is :reasoned(step) and step.pairs.size > 1 { return [] }
  @moves.flat_map(move => match move {
    :shade(cell, _) => List.filled(1, cell)
    :link(pair, _) => [pair.front, pair.back]
    :trust(_) => []
  })
}

fn first_slip(game: Game) -> Hint? {
  claim if result is some(given) {
    given.is_right(game)
  } else {
    game.marks.are_kept_by(game.puzzle.answer)
  }

  answer = game.puzzle.answer
  for link in game.marks.links {
    if deduce.link_tie(link.pair, link.relation).holds_in(answer) { continue }
    mirror = game.puzzle.clues.pair_between(link.pair.front, link.pair.back).map(found => found.0)
    return Hint { advice: :wrong_link(link.pair), mirror, moves: [:link(link.pair, none)] }
  }

  for cell, shade in game.marks.shades {
    if shade == answer[cell].opposite() {
      return Hint { advice: :wrong_shade(cell), mirror: none, moves: [:shade(cell, none)] }
    }
  }

  trusted = try game.marks.trusted
  if trusted == game.puzzle.honest { return none }
  Hint { advice: :wrong_trust, mirror: trusted, moves: [:trust(none)] }
}

fn link_to_follow(game: Game) -> Hint? {
  claim if result is some(given) and game.marks.are_kept_by(game.puzzle.answer) {
    given.is_right(game)
  }

  for at, clue in game.puzzle.clues.mirrors {
    moves = clue.pairs.filter_map(pair => shade_across(game, pair))
    if not moves.is_empty() { return Hint { advice: :follow, mirror: at, moves } }
  }

  none
}

fn shade_across(game: Game, pair: Pair) -> Move? {
  claim if result is some(move) and game.marks.are_kept_by(game.puzzle.answer) { helps(move, game) }

  relation = try game.link_on(pair)
  (blank, shade) = match (game.marks.shades[pair.front], game.marks.shades[pair.back]) {
    (some(front), none) => (pair.back, front)
    (none, some(back)) => (pair.front, back)
    else => return none
  }

  :shade(blank, if relation == :same { shade } else { shade.opposite() })
}

// A pair that the player's other links settle, though its bead doesn't show it yet.
fn chained_pair(game: Game) -> Hint? {
  claim if result is some(given) and game.marks.are_kept_by(game.puzzle.answer) {
    given.is_right(game)
  }

  known = game.knowledge()
  for at, clue in game.puzzle.clues.mirrors {
    for pair in clue.pairs {
      if reading.relation_shown(game, pair) is not none { continue }
      relation = known.relation(pair.front, pair.back) else continue
      links = circles.shortest_chain(known.shades.size, game.ties(), pair.front, pair.back)
        else panic("related cells have a chain between them")
      return Hint { advice: :chained(links), mirror: at, moves: [:link(pair, relation)] }
    }
  }

  none
}
