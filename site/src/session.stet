// The game that's on the board.
import extra/undo { History }
import ./choice { Choice }
import ./coach
import ./gallery
import ./game { Game, Move }
import ./grid { Cell, Shade }
import ./layout
import ./mirror { Pair }
import ./position { Position }
import ./puzzle { Puzzle }
import ./reading
import ./saves
import ./ties { Relation }
import ./verdict as verdicts

pub var choice = Choice.exhibit(1)
pub var position = Position.plain(Game(gallery.exhibits[0].puzzle()))
var history = History<Position>()

// The mirror that's being worked on, and one that the pointer is only resting on.
pub var selected: Int? = none
var glimpsed: Int? = none

// The mirror whose patch and beads the board shows.
pub live spotlit = if @glimpsed is none { @selected } else { @glimpsed }

live saved = saves.keeper(on.outside_change: take_saved_game())

// Whether there was no room to save the last move on this board. The ledger holds that game too,
// but gives it up if another tab saves the same puzzle. A board that's ahead doesn't, so its moves
// never vanish in front of the player, and the next one is saved over the other tab's game.
var is_board_ahead = false

pub live progress = @saved.progress
pub live game = @position.board()
pub live clues = @game.puzzle.clues
pub live beads = layout.beads(@clues)
pub live readings = reading.of_mirrors(@game)
pub live verdict = verdicts.of(@game)
pub live is_won = @verdict == :won
pub live followed_links = @position.followed_links()
pub live can_suppose = @position.can_suppose()
pub live blame = @position.blame()
pub live can_rule_out = @blame == :supposition
pub live can_undo = @history.can_undo()
pub live can_redo = @history.can_redo()

// Coming back to the puzzle that's in hand keeps its steps to undo.
pub fn open(chosen: Choice, take puzzle: Puzzle) {
  select(none)
  coach.dismiss()
  if chosen != @choice {
    @choice = chosen
    @position = :plain(Game(puzzle))
    @history.clear()
    @is_board_ahead = false
  }

  take_saved_game()
}

fn save() {
  @is_board_ahead = not @saved.save(@position.saved_as(@choice.key()), @is_won)
}

// If another tab has changed this game, Undo here would erase its work. If the game has gone from
// storage, or never got there, the board has the only copy, which the next move saves again.
fn take_saved_game() {
  if @is_board_ahead { return }
  kept = @progress.game_for(@choice.key()) else return
  theirs = Position.resume(@game.puzzle, kept)
  if theirs == @position { return }
  @history.clear()
  show(theirs)
}

// Every change to the marks comes through here. It may take away the button that the pointer is
// resting on, which then never hears the pointer leave.
fn show(take changed: Position) {
  @position = changed
  @glimpsed = none
  coach.notice_change()
}

pub fn glimpse(at: Int?) { @glimpsed = at }

pub fn select(at: Int?) {
  @selected = at
  @glimpsed = none
}

pub fn toggle_selected(at: Int) {
  select(if @selected == at { none } else { at })
}

pub fn select_neighbor(offset: Int) {
  from = @selected else (if offset > 0 { -1 } else { 0 })
  select((from + offset).floor_mod(@clues.mirrors.size))
}

// The moves are one step to undo.
pub fn play(moves: [Move]) { advance_to(@position.after(moves)) }

pub fn suppose() { advance_to(@position.with_trial()) }

// Opening a trial with its supposition already made is one step to undo.
pub fn suppose_that(move: Move) {
  if @position.can_try(move) { advance_to(@position.with_trial().after([move])) }
}

pub fn drop_trial() { advance_to(@position.dropped()) }

pub fn keep_trial() { advance_to(@position.kept()) }

pub fn rule_out() { advance_to(@position.ruled_out()) }

pub fn start_over() { advance_to(:plain(Game(@game.puzzle))) }

fn advance_to(take changed: Position) {
  if changed == @position { return }
  if changed.board().is_won() { select(none) }
  @history.record(@position)
  go_to(changed)
}

pub fn undo() {
  var earlier = copy @position
  if @history.undo(edit earlier) { go_to(earlier) }
}

pub fn redo() {
  var later = copy @position
  if @history.redo(edit later) { go_to(later) }
}

fn go_to(take changed: Position) {
  show(changed)
  save()
}

// A cell goes from blank to `first`, then to the other shade, and then back to blank.
pub fn cycle_shade(cell: Cell, first: Shade) {
  next: Shade? = match @game.marks.shades[cell] {
    none => first
    some(shade) => if shade == first { first.opposite() } else { none }
  }

  play([:shade(cell, next)])
}

pub fn cycle_link(pair: Pair, first: Relation) {
  next: Relation? = match @game.link_on(pair) {
    none => first
    some(relation) => if relation == first { first.other() } else { none }
  }

  play([:link(pair, next)])
}

// A bead that shows while its mirror isn't selected first leads to that mirror.
pub fn press_bead(at: Int, pair: Pair, first: Relation) {
  if @selected == at { cycle_link(pair, first) } else { toggle_selected(at) }
}
