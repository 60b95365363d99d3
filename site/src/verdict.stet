// The one thing that the player most needs to be told about their marks.
import ./circles { Circle, leads, opposites }
import ./deduce { Breach }
import ./game { Game, Marks }
import ./grid { Cell }
import ./reading
import ./ties { Tie }

// An impossible circle as the player sees it. Either its links come back to where they began, or
// they run between two shaded cells, and those shades close the circle.
pub type Knot { pub readonly links: List<Tie>, pub readonly is_closed: Bool }
  claim @links.size > 0 and leads(@links, @links[0].from, @links[@links.size - 1].to)
  claim if @is_closed { @links[0].from == @links[@links.size - 1].to }

// Each link is one that the player made, and together they can't be right.
spec fn Knot.is_true_of(self, marks: Marks) -> Bool {
  (first, last) = (@links[0].from, @links[@links.size - 1].to)
  turns_over = opposites(@links) % 2 == 1
  (every link in @links { marks.has_link(link) or marks.has_link(link.reversed()) })
    and if @is_closed {
      turns_over
    } else {
      marks.shades[first] is not none
        and marks.shades[last] is not none
        and turns_over == (marks.shades[first] == marks.shades[last])
    }
}

// The knot has each of the circle's links, and leaves out only its ties to white.
spec fn Knot.covers(self, circle: Circle, white_node: Int) -> Bool {
  every step: Tie {
    @links.has(step)
      == (circle.steps.has(step) and step.from != white_node and step.to != white_node)
  }
}

pub fn Knot.cells(self) -> List<Cell> {
  claim every cell: Cell {
    result.has(cell) == any link in @links { link.from == cell or link.to == cell }
  }

  starts = @links.map(link => link.from)
  if @is_closed { starts } else { starts + [@links[@links.size - 1].to] }
}

pub type Verdict =
  | playing
  | knotted(List<Knot>)
  | breached(Breach)
  | trusts_liar(Int)
  | awaits_trust
  | won

pub fn Verdict.is_alarm(self) -> Bool { self is :knotted(_) | :breached(_) | :trusts_liar(_) }

// Whether this alarm tells the player something that the earlier verdict didn't. Circles are
// compared by their count, since a later mark may give the same circle a shorter way round.
pub fn Verdict.is_new_alarm_since(self, earlier: Verdict) -> Bool {
  match (self, earlier) {
    (:knotted(knots), :knotted(earlier_knots)) => knots.size > earlier_knots.size
    else => self != earlier
  }
}

pub fn of(game: Game) -> Verdict {
  claim (result == :won) == game.is_won()
  claim (result is :knotted(_)) == (not game.is_won() and not game.marks.can_be_kept())

  // A player whose marks are right is never told otherwise.
  claim if game.marks.are_kept_by(game.puzzle.answer) {
    result is not :knotted(_) | :breached(_) and result != :trusts_liar(game.puzzle.honest)
  }

  claim if result is :knotted(knots) {
    found = game.circles()
    knots.size == found.size and every at, knot in knots {
      knot.is_true_of(game.marks) and knot.covers(found[at], game.marks.shades.size)
    }
  }

  if game.is_won() { return :won }
  knots = game.circles().map(circle => knot_of(circle, game))
  if not knots.is_empty() { return :knotted(knots) }
  readings = reading.of_mirrors(game)
  prove every at in 0..readings.size {
    if game.marks.are_kept_by(game.puzzle.answer) {
      readings[at].standing is not :too_many | :too_few
        and if at == game.puzzle.honest {
          readings[at].standing is :suspect | :spotless
        } else {
          readings[at].standing != :spotless
        }
    }
  } by {
    reading.right_marks_read_well(game, at)
  }

  if reading.breach(readings) is some(breach) { return :breached(breach) }
  if game.marks.trusted is some(at) and readings[at].standing == :caught { return :trusts_liar(at) }
  if game.has_pattern() { :awaits_trust } else { :playing }
}

fn knot_of(circle: Circle, game: Game) -> Knot {
  proved require every step in circle.steps {
    game.marks.has_tie(step) or game.marks.has_tie(step.reversed())
  }

  claim result.is_true_of(game.marks)
  claim result.covers(circle, game.marks.shades.size)

  white_node = game.puzzle.clues.cell_count()
  start = circle.steps.find_where(step => step.from == white_node)
    else return Knot { links: circle.steps, is_closed: true }
  from_white = circle.steps[start..] + circle.steps[..start]
  links = from_white[1..from_white.size - 1]

  // The circle leaves white by one shade and comes back by another, and has only links between.
  spec out = from_white[0]
  spec back = from_white[from_white.size - 1]
  prove leads(from_white, white_node, white_node)
  prove every step in from_white { circle.steps.has(step) }
  prove game.marks.has_shading(out.reversed()) and game.marks.has_shading(back)
  prove from_white == [out] + links + [back]
  prove opposites(from_white) == opposites(circle.steps)
  prove opposites(from_white) == opposites([out]) + opposites(links) + opposites([back])
  prove links.size > 0
  prove links[0].from == out.to and links[links.size - 1].to == back.from
  prove every link in links { link.from != white_node and link.to != white_node }
  Knot { links, is_closed: false }
}
