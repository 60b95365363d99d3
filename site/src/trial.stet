// A supposition that's being tried on top of the sure marks, so that it can be taken back whole.
import json { Json }
import ./deduce
import ./game { Game, Link, Marks, Move }
import ./grid { Cell, Shade }
import ./mirror { Pair }
import ./ties { Relation }

pub type Supposition = shade(Cell, Shade) | link(Pair, Relation)
Supposition is Json

pub fn Supposition.move(self) -> Move {
  match self {
    :shade(cell, shade) => :shade(cell, shade)
    :link(pair, relation) => :link(pair, relation)
  }
}

pub fn Supposition.opposite(self) -> Supposition {
  match self {
    :shade(cell, shade) => :shade(cell, shade.opposite())
    :link(pair, relation) => :link(pair, relation.other())
  }
}

// Returns none for a move that trusts a mirror, or rubs a mark out.
fn supposition_of(move: Move) -> Supposition? {
  match move {
    :shade(cell, some(shade)) => :shade(cell, shade)
    :link(pair, some(relation)) => :link(pair, relation)
    else => none
  }
}

// Whether the move is on the same cell or pair.
fn Supposition.is_touched_by(self, move: Move) -> Bool {
  match (self, move) {
    (:shade(supposed, _), :shade(cell, _)) => cell == supposed
    (:link(supposed, _), :link(pair, _)) => pair == supposed
    else => false
  }
}

fn Supposition.is_on(self, game: Game) -> Bool {
  match self {
    :shade(cell, shade) => 0 <= cell < game.marks.shades.size and game.marks.shades[cell] == shade
    :link(pair, relation) => game.marks.links.has(Link { pair, relation })
  }
}

// The board has the sure marks and the trial marks together.
pub type Trial {
  pub readonly sure: Game,
  pub readonly board: Game,
  pub readonly supposition: Supposition?,
}
  // Every sure mark is still on the board.
  claim @board.puzzle == @sure.puzzle and @board.marks.include(@sure.marks)
  // The supposition is a trial mark, and there are no others without it.
  claim match @supposition {
    some(supposed) => supposed.is_on(@board) and not supposed.is_on(@sure)
    none => @board.marks == @sure.marks
  }

pub fn Trial.new(game: Game) -> Trial {
  claim result.sure == game and result.board == game and result.supposition is none

  Trial { sure: game, board: game, supposition: none }
}

// The marks are all of those on the board.
pub data SavedTrial { marks: Marks, supposition: Supposition? }
SavedTrial is Json

pub fn Trial.saved(self) -> SavedTrial {
  SavedTrial { marks: @board.marks, supposition: @supposition }
}

// What was saved may have been edited. Returns none unless it's a trial on top of these sure marks.
pub fn Trial.resume(sure: Game, saved: SavedTrial) -> Trial? {
  board = Game.resume(sure.puzzle, saved.marks)
  is_supposed = match saved.supposition {
    some(supposed) => supposed.is_on(board) and not supposed.is_on(sure)
    none => board.marks == sure.marks
  }

  if not is_supposed or not board.marks.include(sure.marks) or board.is_won() { return none }
  Trial { sure, board, supposition: saved.supposition }
}

// The sure marks are locked, and trusting a mirror waits for a supposition.
pub fn Trial.allows(self, move: Move) -> Bool {
  match move {
    :shade(cell, _) => @sure.can_shade(cell) and @sure.marks.shades[cell] is none
    :link(pair, _) => @sure.puzzle.clues.has_pair(pair) and @sure.link_on(pair) is none
    :trust(_) => @supposition is not none and @sure.marks.trusted is none
  }
}

pub fn Trial.play(edit self, move: Move) {
  spec before = old self
  claim @sure == before.sure
  claim if not before.allows(move) { self == before }

  // The first shade or link is the supposition. Changing it, or rubbing it out, clears the rest.
  claim if before.allows(move) {
    match before.supposition {
      some(supposed) if supposed.move() == move => self == before
      some(supposed) if not supposed.is_touched_by(move) =>
        @supposition == supposed and @board == before.board.after(move)
      else => @supposition == supposition_of(move) and @board == @sure.after(move)
    }
  }

  if not @allows(move) or @supposition?.move() == move { return }
  if @supposition is some(supposed) and not supposed.is_touched_by(move) {
    @board.play(move)
  } else {
    @board = @sure.after(move)
    @supposition = supposition_of(move)
  }
}

// Whether a shade, a link or a trust on the board is neither sure nor the supposition.
pub spec fn Trial.marks_more_than_it_supposes(self) -> Bool {
  (any cell, shade in @board.marks.shades {
    shade is some(tried)
      and shade != @sure.marks.shades[cell]
      and @supposition != Supposition.shade(cell, tried)
  })
    or (any link in @board.marks.links {
      not @sure.marks.links.has(link) and @supposition != Supposition.link(link.pair, link.relation)
    })
    or @board.marks.trusted != @sure.marks.trusted
}

pub fn Trial.has_other_marks(self) -> Bool {
  claim result == @marks_more_than_it_supposes()

  supposed = @supposition else return false
  not @sure.after(supposed.move()).marks.include(@board.marks)
}

// Whether the supposition breaks a rule by plain steps, with the sure shades and links and no other
// trial mark.
pub fn Trial.is_refuted(self) -> Bool {
  claim if result {
    @supposition is some(supposed)
      and not @sure.after(supposed.move()).marks.are_kept_by(@sure.puzzle.answer)
  }

  // So the opposite is right, if the sure marks are.
  claim if result
      and @supposition is some(supposed)
      and @sure.marks.are_kept_by(@sure.puzzle.answer) {
    @sure.after(supposed.opposite().move()).marks.are_kept_by(@sure.puzzle.answer)
  }

  supposed = @supposition else return false
  alone = @sure.after(supposed.move())
  not alone.circles().is_empty() or deduce.leads_to_breach(alone.puzzle.clues, alone.knowledge())
}
