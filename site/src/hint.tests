import random
import time { Date }
import ./choice
import ./deduce { Reason }
import ./endless { Level }
import ./gallery
import ./grid { Shade }
import ./helpers { designed, random_move }
import ./hint_words
import ./ties { Relation }

fn is_right(game: Game, move: Move) -> Bool {
  answer = game.puzzle.answer
  match move {
    :shade(at, color) => color is none or color == answer[at]
    :link(two, relation) =>
      relation is none or (relation == :same) == (answer[two.front] == answer[two.back])
    :trust(at) => at is none or at == game.puzzle.honest
  }
}

// The claims would let a hint peek at the answer and make up a reason. So each reason is held
// against the marks, as the mirrors' cards count them.
fn has_true_reason(game: Game, given: Hint) -> Bool {
  if given.advice is :chained(links) {
    return links.all(tie => game.ties().has(tie) or game.ties().has(tie.reversed()))
  }

  :reasoned(step) = given.advice else return true
  cards = reading.of_mirrors(game)
  (card, number) = (cards[step.mirror], game.puzzle.clues.mirrors[step.mirror].number)
  is_only_suspect =
    card.standing == :suspect and cards.count(it => it.standing is :suspect | :spotless) == 1
  takes_the_rest = step.pairs.size == card.open
  match step.reason {
    :all_found => takes_the_rest and number == card.differing
    :all_needed => takes_the_rest and number == card.differing + card.open
    :last_suspect => takes_the_rest and is_only_suspect
    :must_lie =>
      card.open == 1 and card.standing == :suspect and cards.any(it => it.standing == :spotless)
    :refuted(_) => step.pairs.size == 1
  }
}

fn wins_by_hints(take game: Game) -> Bool {
  for _ in 0..300 {
    given = next(game) else break
    expect given.moves.all(move => is_right(game, move)) and not given.is_carried_out(game)
    expect has_true_reason(game, given) and not hint_words.describe(game, given).1.is_empty()
    for move in given.moves { game.play(move) }
  }

  game.is_won()
}

test "hints alone win every exhibit, and never give a wrong move" {
  expect wins_by_hints(Game(gallery.exhibits[each(0..18)].puzzle()))
}

test "hints alone win endless puzzles at every level" {
  set_time_limit(2m)
  level = each(Level.gentle, Level.tricky, Level.fiendish)
  expect wins_by_hints(Game(designed(level, each(50_000..50_008))))
}

test "hints alone win the daily puzzle, and the tricky one that its date used to have" {
  set_time_limit(2m)
  day = each("2027-01-09", "2027-01-10", "2027-12-31", "2028-02-29", "0000-01-01", "9999-12-31")
  date = Date.parse(day) else panic("it's a date")
  level = each(choice.daily_level(date), Level.tricky)
  expect wins_by_hints(Game(designed(level, choice.daily_seed(date))))
}

test "hints alone win each day's puzzle for a week" {
  set_time_limit(2m)
  date = Date.of(2027, 3, each(1..=7)) else panic("it's a date")
  expect wins_by_hints(Game(designed(choice.daily_level(date), choice.daily_seed(date))))
}

// Marks that are right stay on the board, so the reasoning has to go on from an unusual place.
test "hints finish an endless puzzle that was begun in any order" {
  set_time_limit(2m)
  puzzle = designed(each(Level.gentle, Level.tricky, Level.fiendish), 7)
  pairs = puzzle.clues.mirrors.flat_map(clue => clue.pairs)
  var rng = random.new(1)
  for count in 0..12 {
    var game = Game(puzzle)
    for _ in 0..count {
      game.play(:shade(rng.below(puzzle.answer.size), Shade.all[rng.below(2)]))
      game.play(:link(pairs[rng.below(pairs.size)], Relation.all[rng.below(2)]))
    }

    expect wins_by_hints(game)
  }
}

test "hints rescue a game from any marks" (shades: List<(u8, Shade)>, links: List<(u8, Relation)>) {
  var game = Game(gallery.exhibits[5].puzzle())
  pairs = game.puzzle.clues.mirrors.flat_map(clue => clue.pairs)
  for (at, color) in shades { game.play(:shade(at % 25, color)) }

  for (at, relation) in links { game.play(:link(pairs[Int(at) % pairs.size], relation)) }

  expect wins_by_hints(game)
}

// Takes a trial's hints until there are none, or the game is won.
fn hinted_to_the_end(take position: Position) -> Position {
  while position is :trying(_)
      and next_in(position) is some(given)
      and given.advice is not :stuck(_) {
    game = copy position.board()
    expect has_true_reason(game, given) and not given.is_carried_out(game)
    expect given.advice is not :reasoned(Step { reason: :refuted(_), .. })
    position = position.after(given.moves)
    expect position.board().is_won() or given.is_carried_out(position.board())
  }

  position
}

// Ruling out is defined by the hints' steps, and the code gets there by a shorter road.
test "a supposition is ruled out just when hints from it alone reach an alarm" (at: u8, seed: u32) {
  var rng = random.new(seed), sure = Game(gallery.exhibits[at % 18].puzzle())
  has_slips = seed % 3 == 0
  for _ in 0..rng.below(20) {
    move = random_move(sure, edit rng)
    is_fit = (has_slips or is_right(sure, move)) and Position.plain(sure.after(move)).can_suppose()
    if is_fit { sure.play(move) }
  }

  var position = Position.plain(sure).with_trial()
  for _ in 0..15 { position = position.after([random_move(sure, edit rng)]) }

  if rng.chance(0.5) { position = hinted_to_the_end(position) }
  :trying(trial) = position else return
  supposed = trial.supposition else return
  untrusting = Position.plain(sure.after(:trust(none))).with_trial()
  alone = hinted_to_the_end(untrusting.after([supposed.move()]))
  expect position.can_rule_out()
    == (verdict.of(trial.board).is_alarm() and verdict.of(alone.board()).is_alarm())
  if position.can_rule_out() and not has_slips { expect not is_right(sure, supposed.move()) }
}

test "a chain is pointed out from end to end" {
  chain = [Tie { from: 1, to: 4, relation: :same }, Tie { from: 4, to: 14, relation: :opposite }]
  expect Hint { advice: :chained(chain), mirror: none, moves: [] }.cells() == [1, 4, 14]
}

test "Show me's hints reach an alarm that rules its link out, in endless puzzles" {
  set_time_limit(2m)
  var game = Game(designed(each(Level.tricky, Level.fiendish), each(70_000..70_004))), shown = 0
  while next(game) is some(given) {
    after = Position.plain(game).after(given.moves)
    if given.supposed_link() is some(supposed) {
      tried = hinted_to_the_end(Position.plain(game).with_trial().after([supposed]))
      expect tried.can_rule_out() and tried.ruled_out() == after
      shown += 1
    }

    game = after.board()
  }

  expect shown > 0
}
