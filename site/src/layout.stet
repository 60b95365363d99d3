// Where things go in the board's drawing. A cell is 100 units wide.
import ./clues { Clues }
import ./grid { Cell, Side, Spot, spot_of }
import ./mirror { Mirror, Pair }

pub const cell_size = 100

// How far left of the grid the rows' numbers end.
pub const row_number_gap = 32

pub data Point { x: Int, y: Int }

pub fn corner(spot: Spot) -> Point {
  Point { x: spot.column * cell_size, y: spot.row * cell_size }
}

pub fn center(cell: Cell, side: Side) -> Point {
  top_left = corner(spot_of(cell, side))
  Point { x: top_left.x + cell_size / 2, y: top_left.y + cell_size / 2 }
}

pub fn Point.transform(self) -> Text { "translate({@x} {@y})" }

// The glass stops just short of its last corner, so that it doesn't seem to join another.
pub fn glass_path(mirror: Mirror) -> Text {
  (head, tail) = (corner(mirror.head), corner(mirror.corner(mirror.length)))
  "M{head.x} {head.y}L{tail.x - 14 * mirror.slant.columns} {tail.y - 14 * mirror.slant.rows}"
}

// A pair's bead sits on the glass, where the line between its cells crosses. An outer pair's is
// moved along a little. On a straight mirror it would cover the inner pair's, and on a diagonal one
// it would cover the middle of a cell, where a click is meant to shade.
pub fn bead(mirror: Mirror, pair: Pair, side: Side) -> Point {
  (front, back) = (center(pair.front, side), center(pair.back, side))
  (_, away) = mirror.bearing(spot_of(pair.front, side))
  shift = (away - 1) * (if mirror.slant.is_diagonal() { 22 } else { 50 })
  Point {
    x: (front.x + back.x) / 2 + shift * mirror.slant.columns,
    y: (front.y + back.y) / 2 + shift * mirror.slant.rows,
  }
}

// How far a bead keeps from another, from a mirror's number, and from the middle of a cell.
const bead_gap = 35
const number_gap = 41
const middle_gap = 26

// The ways that a bead can be moved, nearest first.
const nudge = 13

const nudges: List<Point> = List
  .filled_by(15 * 15, at => Point { x: (at % 15 - 7) * nudge, y: (at / 15 - 7) * nudge })
  .sorted_by(it => it.x * it.x + it.y * it.y)

// Where each pair's bead goes on a board. Mirrors that cross may want the same corner, where one
// bead would hide another. A straight mirror's has first call on it, and the rest step aside.
pub fn beads(clues: Clues) -> Map<Pair, Point> {
  var places = Map<Pair, Point>(), displaced = List<(Pair, Mirror)>()
  for clue in clues.mirrors.sorted_by(it => Int(it.mirror.slant)) {
    for pair in clue.pairs {
      wanted = bead(clue.mirror, pair, clues.side)
      if is_clear(wanted, places) {
        places[pair] = wanted
      } else {
        displaced.push((pair, clue.mirror))
      }
    }
  }

  // A straight mirror's bead may step into the last place that a diagonal one's could use. Its own
  // cells are further apart and leave it more room, so then the diagonal ones go first.
  if with_displaced(places, displaced, clues) is some(all) { return all }
  with_displaced(places, displaced.reversed(), clues)
    else panic("ten mirrors leave every bead room")
}

// Returns none if one of them is left with nowhere to go.
fn with_displaced(
  take places: Map<Pair, Point>,
  displaced: [(Pair, Mirror)],
  clues: Clues,
) -> Map<Pair, Point>? {
  for (pair, mirror) in displaced {
    place = try step_aside(mirror, pair, clues, places)
    places[pair] = place
  }

  places
}

// A bead stays between its cells, and on its own glass if it can.
fn step_aside(mirror: Mirror, pair: Pair, clues: Clues, places: Map<Pair, Point>) -> Point? {
  wanted = bead(mirror, pair, clues.side)
  along_glass = Point { x: 2 * nudge * mirror.slant.columns, y: 2 * nudge * mirror.slant.rows }
  choices = ([along_glass] + nudges).map(it => Point { x: wanted.x + it.x, y: wanted.y + it.y })
  choices.first_where(
    it => is_between(it, pair, clues.side) and is_clear(it, places) and not is_in_the_way(it, clues)
  )
}

// Whether the point is inside the circle that reaches from one cell's middle to the other's. Its
// center is on the glass, so such a point is nearer the glass than they are.
fn is_between(point: Point, pair: Pair, side: Side) -> Bool {
  (front, back) = (center(pair.front, side), center(pair.back, side))
  (front.x - point.x) * (back.x - point.x) + (front.y - point.y) * (back.y - point.y) < 0
}

fn is_clear(point: Point, places: Map<Pair, Point>) -> Bool {
  places.all((_, other) => not point.is_near(other, bead_gap))
}

fn is_in_the_way(point: Point, clues: Clues) -> Bool {
  clues.mirrors.any(clue => point.is_near(corner(clue.mirror.head), number_gap))
    or any cell in 0..clues.cell_count() { point.is_near(center(cell, clues.side), middle_gap) }
}

fn Point.is_near(self, other: Point, gap: Int) -> Bool {
  (right, down) = (other.x - @x, other.y - @y)
  right * right + down * down < gap * gap
}

// A curve from one cell to the other, through their bead in the middle.
pub fn thread_path(pair: Pair, middle: Point, side: Side) -> Text {
  (front, back) = (center(pair.front, side), center(pair.back, side))
  pull = Point {
    x: 2 * middle.x - (front.x + back.x) / 2,
    y: 2 * middle.y - (front.y + back.y) / 2,
  }

  "M{front.x} {front.y}Q{pull.x} {pull.y} {back.x} {back.y}"
}

// The sign of a trial mark. `reach` is from its middle to each corner.
pub fn diamond_path(reach: Int) -> Text { "M0 {-reach}L{reach} 0L0 {reach}L{-reach} 0Z" }

// A small arrow that points right.
pub const arrow_path = "M-8 -8L9 0L-8 8L-4 0Z"

// Places an arrow at the edge or corner of a cell that faces its twin.
pub fn arrow_transform(cell: Cell, twin: Cell, side: Side) -> Text {
  (from, to) = (center(cell, side), center(twin, side))
  (right, down) = ((to.x - from.x).clamp(-1, 1), (to.y - from.y).clamp(-1, 1))
  reach = if right != 0 and down != 0 { 29 } else { 33 }
  "translate({from.x + right * reach} {from.y + down * reach}) rotate({heading(right, down)})"
}

table heading(right: Int, down: Int) -> Int {
  1  | 0  => 0
  1  | 1  => 45
  0  | 1  => 90
  -1 | 1  => 135
  -1 | 0  => 180
  -1 | -1 => 225
  0  | -1 => 270
  _  | _  => 315
}

expect center(6, 4) == Point { x: 250, y: 150 }
expect arrow_transform(6, 5, 4) == "translate(217 150) rotate(180)"
expect arrow_transform(1, 11, 4) == "translate(179 79) rotate(45)"

test "a deep mirror's beads are spread along its glass" {
  mirror = Mirror { head: Spot { row: 0, column: 2 }, slant: :down, length: 2, depth: 2 }
  places = mirror.pairs(4).map(pair => bead(mirror, pair, 4))
  expect places.map(it => (it.x, it.y)) == [(200, 100), (200, 50), (200, 200), (200, 150)]
  expect thread_path(Pair { front: 0, back: 3 }, places[0], 4) == "M50 50Q200 150 350 50"
}
