// A puzzle that's being played: the player's marks, and the moves that change them.
import json { Json }
import ./circles { Circle }
import ./clues { Sketch }
import ./deduce
import ./grid { Cell, Shade }
import ./mirror { Pair }
import ./puzzle { Puzzle }
import ./ties { Relation, Tie }

pub data Link { pair: Pair, relation: Relation }
Link is Json

// The shades include the givens, and the links are in the order that they were made. `trusted` is
// the mirror that the player has picked as honest. The page calls that naming it, but the code and
// its saves say trust, and keep "name" for what a thing is called.
pub data Marks { shades: Sketch = [], links: List<Link> = [], trusted: Int? = none }
Marks is Json

// Whether the pattern has each of these shades, and keeps each of these links.
pub spec fn Marks.are_kept_by(self, pattern: [Shade]) -> Bool {
  pattern.size == @shades.size
    and (every cell, shade in @shades { shade is none or shade == pattern[cell] })
    and every link in @links {
      (pattern[link.pair.front] == pattern[link.pair.back]) == (link.relation == :same)
    }
}

pub spec fn Marks.can_be_kept(self) -> Bool {
  any pattern: List<Shade> { @are_kept_by(pattern) }
}

pub spec fn Marks.has_link(self, tie: Tie) -> Bool {
  any link in @links {
    link.pair.front == tie.from and link.pair.back == tie.to and link.relation == tie.relation
  }
}

// A shade is a tie to the node after the last cell, which is white.
pub spec fn Marks.has_shading(self, tie: Tie) -> Bool {
  0 <= tie.from < @shades.size
    and tie.to == @shades.size
    and @shades[tie.from] == if tie.relation == :same { Shade.white } else { Shade.black }
}

pub spec fn Marks.has_tie(self, tie: Tie) -> Bool { @has_link(tie) or @has_shading(tie) }

// Whether each of the earlier marks is still here, whatever has been added.
pub fn Marks.include(self, earlier: Marks) -> Bool {
  @shades.size == earlier.shades.size
    and (every cell, shade in earlier.shades { shade is none or shade == @shades[cell] })
    and earlier.links.all(link => @links.has(link))
    and (earlier.trusted is none or earlier.trusted == @trusted)
}

// A none rubs a mark out.
pub type Move = shade(Cell, Shade?) | link(Pair, Relation?) | trust(Int?)

pub type Game { pub readonly puzzle: Puzzle, pub readonly marks: Marks }
  // The givens are always on the board.
  claim @marks.shades.size == @puzzle.clues.givens.size
  claim every cell, given in @puzzle.clues.givens { given is none or @marks.shades[cell] == given }
  // Only mirrored pairs are linked, and only a mirror without a number is trusted.
  claim every link in @marks.links { @puzzle.clues.has_pair(link.pair) }
  claim if @marks.trusted is some(at) { @puzzle.clues.is_unnumbered(at) }
  claim has_no_pair_twice(@marks.links)
  claim every link in @marks.links {
    0 <= link.pair.front < @marks.shades.size and 0 <= link.pair.back < @marks.shades.size
  }

spec fn has_no_pair_twice(links: [Link]) -> Bool {
  every later in 0..links.size {
    every earlier in 0..later { links[earlier].pair != links[later].pair }
  }
}

pub fn Game.new(take puzzle: Puzzle) -> Game {
  claim result.puzzle == puzzle and result.marks == Marks { shades: puzzle.clues.givens }

  Game { marks: Marks { shades: puzzle.clues.givens }, puzzle }
}

// Saved marks may have been edited, or be for another puzzle, so each has to pass as a move.
pub fn Game.resume(take puzzle: Puzzle, marks: Marks) -> Game {
  spec clues = old puzzle.clues
  spec has_fair_links = has_no_pair_twice(marks.links)
    and every link in marks.links { clues.has_pair(link.pair) }
  claim result.puzzle == puzzle
  claim every cell, given in clues.givens {
    result.marks.shades[cell]
      == if given is none and cell < marks.shades.size { marks.shades[cell] } else { given }
  }

  claim if has_fair_links { result.marks.links == marks.links }
  claim result.marks.trusted
    == if marks.trusted is some(at) and clues.is_unnumbered(at) { marks.trusted } else { none }

  var game = Game(puzzle)
  for cell, shade in marks.shades {
    invariant every at, given in clues.givens {
      game.marks.shades[at] == if given is none and at < cell { marks.shades[at] } else { given }
    }

    game.play(:shade(cell, shade))
  }

  for at, link in marks.links {
    invariant if has_fair_links { game.marks.links == marks.links[..at] }

    game.play(:link(link.pair, link.relation))
  }

  game.play(:trust(marks.trusted))
  game
}

// A saved game relies on this.
pub proof fn resumes_as_it_was_left(game: Game) {
  claim Game.resume(game.puzzle, game.marks).marks == game.marks
}

// A move that isn't allowed, such as one on a given, does nothing.
pub fn Game.play(edit self, move: Move) {
  spec mirrors = old @puzzle.clues.mirrors
  spec before = old @marks
  claim @puzzle == old @puzzle

  // A move that's allowed makes its own mark, and leaves every other as it was.
  claim every cell, given in @puzzle.clues.givens {
    @marks.shades[cell] == match move {
      :shade(at, shade) if at == cell and given is none => shade
      else => before.shades[cell]
    }
  }

  claim match move {
    :link(pair, relation) if any clue in mirrors { clue.pairs.has(pair) } => {
      others = before.links.filter(link => link.pair != pair)
      @marks.links
        == if relation is some(chosen) {
          others + [Link { pair, relation: chosen }]
        } else {
          others
        }
    }
    else => @marks.links == before.links
  }

  claim match move {
    :trust(none) => @marks.trusted is none
    :trust(some(at)) if 0 <= at < mirrors.size and mirrors[at].number is none =>
      @marks.trusted == at
    else => @marks.trusted == before.trusted
  }

  match move {
    :shade(cell, shade) => if @can_shade(cell) { @marks.shades[cell] = shade }
    :link(pair, relation) => {
      if not @puzzle.clues.has_pair(pair) { return }
      @marks.links.retain(link => link.pair != pair)
      if relation is some(chosen) { @marks.links.push(Link { pair, relation: chosen }) }
    }
    :trust(none) => @marks.trusted = none
    :trust(some(at)) => if @puzzle.clues.is_unnumbered(at) { @marks.trusted = at }
  }
}

pub fn Game.after(self, move: Move) -> Game {
  var next = copy self
  next.play(move)
  next
}

pub fn Game.clear_links(edit self) {
  claim @puzzle == old @puzzle and @marks == Marks { ..old @marks, links: [] }

  @marks.links.clear()
}

pub fn Game.is_untouched(self) -> Bool { @marks == Marks { shades: @puzzle.clues.givens } }

pub fn Game.can_shade(self, cell: Cell) -> Bool {
  0 <= cell < @puzzle.clues.givens.size and @puzzle.clues.givens[cell] is none
}

pub fn Game.link_on(self, pair: Pair) -> Relation? {
  claim every relation: Relation {
    (result == relation) == @marks.links.has(Link { pair, relation })
  }

  @marks.links.first_where(link => link.pair == pair)?.relation
}

// How the pair's own shades compare, once it has both.
pub fn Game.shading_of(self, pair: Pair) -> Relation? {
  ties.relation_of(try @marks.shades[pair.front], try @marks.shades[pair.back])
}

pub fn Game.has_pattern(self) -> Bool {
  every cell, shade in @marks.shades { shade == @puzzle.answer[cell] }
}

pub fn Game.is_won(self) -> Bool {
  claim if result { @marks.trusted is not none and not @marks.shades.has(none) }

  @has_pattern() and @marks.trusted == @puzzle.honest
}

// A game is won by any marks that keep the rules and trust a mirror with no lies, and no others.
pub proof fn is_won_fairly(game: Game, pattern: List<Shade>, trusted: Int) {
  require game.marks.shades.size == pattern.size, game.marks.trusted == trusted
  require every cell, shade in pattern { game.marks.shades[cell] == shade }

  spec clues = game.puzzle.clues
  claim game.is_won() == (clues.is_answer(pattern) and clues.mirrors[trusted].lies(pattern) == 0)
}

// The links come first, so that a circle made of links alone is found as one, whatever is shaded.
pub fn Game.ties(self) -> List<Tie> {
  // These are all of the player's marks, and nothing else.
  claim every tie: Tie { result.has(tie) == @marks.has_tie(tie) }
  claim every at, tie in result { @marks.has_link(tie) == (at < @marks.links.size) }

  var all = @marks.links.map(link => deduce.link_tie(link.pair, link.relation))
  for cell, shade in @marks.shades {
    invariant every tie: Tie {
      all.has(tie) == (@marks.has_link(tie) or (@marks.has_shading(tie) and tie.from < cell))
    }

    if shade is some(chosen) { all.push(deduce.shade_tie(@puzzle.clues, cell, chosen)) }
  }

  all
}

pub fn Game.circles(self) -> List<Circle> {
  claim result.is_empty() == @marks.can_be_kept()
  claim every circle in result {
    every step in circle.steps { @marks.has_tie(step) or @marks.has_tie(step.reversed()) }
  }

  found = circles.find(@puzzle.clues.cell_count() + 1, @ties())
  prove every shades: List<Shade> {
    if shades.size == @marks.shades.size + 1 and every tie in @ties() { tie.holds_in(shades) } {
      @marks.can_be_kept()
    }
  } by {
    gives_a_pattern(self, shades)
  }

  prove every pattern: List<Shade> {
    if @marks.are_kept_by(pattern) { found.is_empty() }
  } by {
    keeps_each_tie(self, pattern)
    if found.first() is some(circle) { circles.is_impossible(circle, pattern + [Shade.white]) }
  }

  found
}

// The shades may have the white node black, so the pattern is read against that node.
proof fn gives_a_pattern(game: Game, shades: [Shade]) {
  require shades.size == game.marks.shades.size + 1
  require every tie: Tie {
    if game.marks.has_tie(tie) { tie.holds_in(shades) }
  }

  claim game.marks.can_be_kept()

  spec white = shades.size - 1
  spec pattern =
    shades[..white].map(shade => if shade == shades[white] { Shade.white } else { :black })
  prove every link in game.marks.links {
    tie = Tie { from: link.pair.front, to: link.pair.back, relation: link.relation }
    game.marks.has_tie(tie) and tie.holds_in(shades)
  }

  prove every cell, shade in game.marks.shades {
    tie = Tie {
      from: cell,
      to: white,
      relation: if shade == Shade.white { :same } else { :opposite },
    }

    shade is none or (game.marks.has_tie(tie) and tie.holds_in(shades))
  }

  prove game.marks.are_kept_by(pattern)
}

proof fn keeps_each_tie(game: Game, pattern: [Shade]) {
  require game.marks.are_kept_by(pattern)
  claim every tie: Tie {
    if game.marks.has_tie(tie) {
      0 <= tie.from < pattern.size
        and 0 <= tie.to <= pattern.size
        and tie.holds_in(pattern + [Shade.white])
    }
  }
}

pub fn Game.knowledge(self) -> ties.Groups {
  claim every pattern: List<Shade> {
    if @marks.are_kept_by(pattern) { result.allows(pattern) }
  }

  var known = ties.Groups(@puzzle.clues.cell_count() + 1)
  for tie in @ties() { known.add(tie) }

  known
}

spec fn Marks.force(self, move: Move) -> Bool {
  :shade(cell, some(shade)) = move else return false
  0 <= cell < @shades.size and @shades[cell] is none and every pattern: List<Shade> {
    if @are_kept_by(pattern) { pattern[cell] == shade }
  }
}

// The moves that shade every blank cell that links join to a shaded one. While there's an
// impossible circle the links can't be believed, so there are none.
pub fn Game.followed_links(self) -> List<Move> {
  claim if not @marks.can_be_kept() { result.is_empty() }

  // Only a blank cell is shaded, and only as the marks force it to be.
  claim every move in result { @marks.force(move) }

  var moves = List<Move>()
  if not @circles().is_empty() { return moves }
  known = @knowledge()
  for cell, shade in @marks.shades {
    invariant every move in moves { @marks.force(move) }

    implied = deduce.known_shade(@puzzle.clues, known, cell)
    if shade is none and implied is not none { moves.push(:shade(cell, implied)) }
  }

  moves
}
