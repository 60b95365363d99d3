// The one thing that the player most needs to be told about their marks.
import ./circles { Circle }
import ./deduce { Breach }
import ./game { Game }
import ./grid { Cell }
import ./reading
import ./ties { Tie }

// An impossible circle as the player sees it. Either its links come back to where they began, or
// they run between two shaded cells, and those shades close the circle.
pub data Knot { links: List<Tie>, is_closed: Bool }

pub fn Knot.cells(self) -> List<Cell> {
  starts = @links.map(link => link.from)
  if @is_closed { starts } else { starts + [@links[@links.size - 1].to] }
}

pub type Verdict =
  | playing
  | knotted(List<Knot>)
  | breached(Breach)
  | trusts_liar(Int)
  | name_the_mirror
  | won

pub fn of(game: Game) -> Verdict {
  if game.is_won() { return :won }
  knots = game.circles().map(circle => knot_of(circle, game.puzzle.clues.cell_count()))
  if not knots.is_empty() { return :knotted(knots) }
  readings = reading.of_mirrors(game)
  if reading.breach(readings) is some(breach) { return :breached(breach) }
  if game.marks.trusted is some(at) and readings[at].standing == :caught { return :trusts_liar(at) }
  if game.has_pattern() { :name_the_mirror } else { :playing }
}

fn knot_of(circle: Circle, white_node: Int) -> Knot {
  start = circle.steps.find_where(step => step.from == white_node)
    else return Knot { links: circle.steps, is_closed: true }
  from_white = circle.steps[start..] + circle.steps[..start]
  Knot { links: from_white[1..from_white.size - 1], is_closed: false }
}
