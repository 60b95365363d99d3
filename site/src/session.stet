// The game that's on the board.
import ./gallery
import ./game { Game, Move }
import ./grid { Cell, Shade }
import ./mirror { Pair }
import ./reading
import ./ties { Relation }
import ./verdict as verdicts

pub var game = Game(gallery.exhibits[0].puzzle())

// The mirror that's being worked on, and one that the pointer is only resting on.
pub var selected: Int? = none
var glimpsed: Int? = none

pub live clues = @game.puzzle.clues
pub live readings = reading.of_mirrors(@game)
pub live verdict = verdicts.of(@game)
pub live focus = if @glimpsed is none { @selected } else { @glimpsed }

pub fn glimpse(at: Int?) { @glimpsed = at }

// Choosing the selected mirror again lets it go.
pub fn toggle_selected(at: Int) {
  @selected = if @selected == at { none } else { at }
  @glimpsed = none
}

pub fn play(moves: [Move]) {
  for move in moves { @game.play(move) }
}

// A cell goes from blank to `first`, then to the other shade, and then back to blank.
pub fn cycle_shade(cell: Cell, first: Shade) {
  next: Shade? = match @game.marks.shades[cell] {
    none => first
    some(shade) => if shade == first { first.opposite() } else { none }
  }

  play([:shade(cell, next)])
}

pub fn cycle_link(pair: Pair, first: Relation) {
  next: Relation? = match @game.link_on(pair) {
    none => first
    some(relation) => if relation == first { first.other() } else { none }
  }

  play([:link(pair, next)])
}

// A bead that shows while its mirror isn't selected first leads to that mirror.
pub fn press_bead(at: Int, pair: Pair) {
  if @selected == at { cycle_link(pair, :same) } else { toggle_selected(at) }
}
