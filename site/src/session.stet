// The game that's on the board.
import ./gallery
import ./game { Game, Move }
import ./grid { Cell, Shade }

pub var game = Game(gallery.exhibits[0].puzzle())

pub live clues = @game.puzzle.clues

pub fn play(moves: [Move]) {
  for move in moves { @game.play(move) }
}

// A cell goes from blank to `first`, then to the other shade, and then back to blank.
pub fn cycle_shade(cell: Cell, first: Shade) {
  next: Shade? = match @game.marks.shades[cell] {
    none => first
    some(shade) => if shade == first { first.opposite() } else { none }
  }

  play([:shade(cell, next)])
}
