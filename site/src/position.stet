// All that a player has on the board: a game, and perhaps a trial in it.
import ./game { Game, Marks, Move }
import ./grid { Cell }
import ./mirror { Pair }
import ./progress { SavedGame }
import ./puzzle { Puzzle }
import ./trial { Trial }
import ./verdict

pub type Position = plain(Game) | trying(Trial)

// The game with every mark, sure or not.
pub fn Position.board(self) -> read Game {
  match self {
    :plain(game) => game
    :trying(trial) => trial.board
  }
}

// The game with just the sure marks.
pub fn Position.sure(self) -> read Game {
  match self {
    :plain(game) => game
    :trying(trial) => trial.sure
  }
}

pub fn Position.has_trial_shade(self, cell: Cell) -> Bool {
  @board().marks.shades[cell] != @sure().marks.shades[cell]
}

pub fn Position.has_trial_link(self, pair: Pair) -> Bool {
  @board().link_on(pair) != @sure().link_on(pair)
}

pub fn Position.has_trial_trust(self, at: Int) -> Bool {
  @board().marks.trusted == at and @sure().marks.trusted != at
}

// Whether a trial stands in the way of the move.
pub fn Position.locks(self, move: Move) -> Bool {
  self is :trying(trial) and not trial.allows(move)
}

// Whether neither has a trial, or both try the same supposition on the same sure marks.
pub fn Position.supposes_as(self, other: Position) -> Bool {
  match (self, other) {
    (:plain(_), :plain(_)) => true
    (:trying(ours), :trying(theirs)) =>
      ours.supposition == theirs.supposition and ours.sure == theirs.sure
    else => false
  }
}

pub fn Position.saved_as(self, key: Str) -> SavedGame {
  match self {
    :plain(game) => SavedGame { puzzle: key, marks: game.marks }
    :trying(trial) => SavedGame { puzzle: key, marks: trial.sure.marks, trial: trial.saved() }
  }
}

// A trial that can't be resumed is dropped, and takes no sure mark with it.
pub fn Position.resume(puzzle: Puzzle, saved: SavedGame) -> Position {
  claim result.sure() == Game.resume(puzzle, saved.marks)
  claim if saved.trial is none { result is :plain(_) }

  sure = Game.resume(puzzle, saved.marks)
  if saved.trial is some(tried) and Trial.resume(sure, tried) is some(trial) {
    return :trying(trial)
  }

  :plain(sure)
}

// A win ends a trial, so no trial is left with one on its board.
pub proof fn resumes_as_it_was_left(position: Position, key: Str) {
  require position is :plain(_) or not position.board().is_won()

  claim Position.resume(position.sure().puzzle, position.saved_as(key)) == position
}

pub fn Position.is_untouched(self) -> Bool { self is :plain(game) and game.is_untouched() }

pub fn Position.can_suppose(self) -> Bool {
  :plain(game) = self else return false
  not game.is_won() and not verdict.of(game).is_alarm()
}

pub fn Position.with_trial(self) -> Position {
  claim result.sure() == @sure() and result.board() == @board()
  claim match self {
    :plain(game) => (result is :trying(_)) == (verdict.of(game) is :playing | :awaits_trust)
    :trying(_) => result == self
  }

  if @can_suppose() { :trying(Trial(@board())) } else { self }
}

// Whether a trial can be opened with this move as its supposition.
pub fn Position.can_try(self, move: Move) -> Bool {
  @can_suppose() and not @with_trial().locks(move)
}

// A game that's won takes no more moves.
pub fn Position.after(self, moves: [Move]) -> Position {
  claim result.board().puzzle == @board().puzzle
  claim if @board().is_won() { result == self }

  // Outside a trial, a move is just the game's.
  claim if self is :plain(game) and not game.is_won() and moves.size == 1 {
    played = game.after(moves[0])
    result is :plain(next)
      and next.marks
        == if played.is_won() { Marks { ..played.marks, links: [] } } else { played.marks }
  }

  // While a trial lasts, no sure mark changes. No move opens one, and only a win ends it.
  claim if result is :trying(_) { self is :trying(_) and result.sure() == @sure() }
  claim if self is :trying(_) and not @board().is_won() {
    (result is :plain(_)) == result.board().is_won()
      and (result is :trying(_) or result.board().marks.links.is_empty())
  }

  if @board().is_won() { return self }
  var next = copy self
  for at, move in moves {
    invariant if self is :plain(game) and at <= 1 {
      next == :plain(if at == 0 { game } else { game.after(moves[0]) })
    }

    match edit next {
      :plain(game) => game.play(move)
      :trying(trial) => trial.play(move)
    }
  }

  if not next.board().is_won() { return next }

  // A win clears away the working, so that the picture can be seen.
  var won = copy next.board()
  won.clear_links()
  :plain(won)
}

// Following links waits for a supposition, which is the player's to choose.
pub fn Position.followed_links(self) -> List<Move> {
  if self is :trying(trial) and trial.supposition is none { return [] }
  @board().followed_links()
}

pub fn Position.dropped(self) -> Position { :plain(@sure()) }

pub fn Position.kept(self) -> Position { :plain(@board()) }

pub fn Position.can_rule_out(self) -> Bool {
  self is :trying(trial) and verdict.of(trial.board).is_alarm() and trial.is_refuted()
}

// What an alarm in a trial may be put down to. `trust` is in a mirror from before the trial.
pub type Blame = supposition | trust | other_mark | trust_or_other_mark

pub fn Position.blame(self) -> Blame? {
  spec found = verdict.of(@board())
  spec is_unexplained = self is :trying(_) and found.is_alarm() and not @can_rule_out()
  claim (result == :supposition) == @can_rule_out()
  claim (result is some(:trust | :trust_or_other_mark))
    == (is_unexplained and found is :trusts_liar(at) and @sure().marks.trusted == at)
  claim (result is some(:other_mark | :trust_or_other_mark))
    == (is_unexplained and self is :trying(trial) and trial.marks_more_than_it_supposes())

  :trying(trial) = self else return none
  alarm = verdict.of(trial.board)
  if not alarm.is_alarm() { return none }
  if @can_rule_out() { return :supposition }
  is_sure_trust = alarm is :trusts_liar(at) and trial.sure.marks.trusted == at
  match (is_sure_trust, trial.has_other_marks()) {
    (true, true) => :trust_or_other_mark
    (true, false) => :trust
    (false, true) => :other_mark
    (false, false) => none
  }
}

pub fn Position.ruled_out(self) -> Position {
  spec answer = @sure().puzzle.answer
  claim if not @can_rule_out() { result == self }
  claim if @can_rule_out() and self is :trying(trial) and trial.supposition is some(supposed) {
    result == Position.plain(trial.sure).after([supposed.opposite().move()])
  }

  // If the sure marks are right, it never makes a wrong one, whatever else was tried.
  claim if @sure().marks.are_kept_by(answer) { result.sure().marks.are_kept_by(answer) }
  claim result.sure().marks.trusted == @sure().marks.trusted

  :trying(trial) = self else return self
  supposed = trial.supposition else return self
  if @can_rule_out() { @dropped().after([supposed.opposite().move()]) } else { self }
}

// Whatever was tried, dropping it leaves the marks exactly as they were.
pub proof fn is_taken_back_whole(game: Game, moves: [Move]) {
  require Position.plain(game).can_suppose()

  claim if Position.plain(game).with_trial().after(moves) returns tried {
    tried.board().is_won() or tried.dropped() == :plain(game)
  }
}
