// Where a mirror stands, and which cells it pairs up.
import json { Json }
import ./grid { Cell, Side, Spot, spot_of }

// The way that a mirror runs from its head. A straight one lies between cells, and a diagonal one
// cuts through them.
pub table Slant | rows: Int | columns: Int | symbol: Str {
  across        | 0         | 1            | "-"
  down          | 1         | 0            | "|"
  down_right    | 1         | 1            | `\`
  down_left     | 1         | -1           | "/"
}

pub fn Slant.is_diagonal(self) -> Bool { self is :down_right | :down_left }

// The head is the top left corner of the cell in that row and column. The patch is as long as the
// mirror, and reaches `depth` cells away from it.
pub data Mirror { head: Spot, slant: Slant, length: Int, depth: Int }

// A cell in front of a mirror, and its reflection behind.
pub data Pair { front: Cell, back: Cell }
Pair is Json

pub fn Pair.has(self, cell: Cell) -> Bool { @front == cell or @back == cell }

// The corner that's this many steps along the glass.
pub fn Mirror.corner(self, steps: Int) -> Spot {
  Spot { row: @head.row + steps * @slant.rows, column: @head.column + steps * @slant.columns }
}

// How far along the glass a spot is, and how far in front of it. One that touches the glass is 1
// in front.
pub fn Mirror.bearing(self, spot: Spot) -> (Int, Int) {
  (below, right) = (spot.row - @head.row, spot.column - @head.column)
  match @slant {
    :across => (right, -below)
    :down => (below, -right)
    :down_right => (below, right - below)
    :down_left => (below, -1 - right - below)
  }
}

pub fn Mirror.faces(self, spot: Spot) -> Bool {
  (along, away) = @bearing(spot)
  reach = if @slant.is_diagonal() { along + away } else { along }
  1 <= away <= @depth and 0 <= along and reach < @length
}

pub fn Mirror.reflect(self, spot: Spot) -> Spot {
  (below, right) = (spot.row - @head.row, spot.column - @head.column)
  (new_below, new_right) = match @slant {
    :across => (-1 - below, right)
    :down => (below, -1 - right)
    :down_right => (right, below)
    :down_left => (-1 - right, -1 - below)
  }

  Spot { row: @head.row + new_below, column: @head.column + new_right }
}

// The line from a cell's center to its reflection's meets the glass at a right angle, half way.
pub proof fn reflects_truly(mirror: Mirror, spot: Spot) {
  spec image = mirror.reflect(spot)
  spec slant = mirror.slant
  spec twice_below = spot.row + image.row + 1 - 2 * mirror.head.row
  spec twice_right = spot.column + image.column + 1 - 2 * mirror.head.column
  claim (image.row - spot.row) * slant.rows + (image.column - spot.column) * slant.columns == 0
  claim twice_below * slant.columns == twice_right * slant.rows
}

// Whether the glass, its patch and the patch's reflection are all on the grid.
pub fn Mirror.fits(self, side: Side) -> Bool {
  tail = @corner(@length)
  if not (is_corner(@head, side) and is_corner(tail, side)) { return false }
  match @slant {
    :across => @depth <= @head.row <= side - @depth
    :down => @depth <= @head.column <= side - @depth
    :down_right | :down_left => true
  }
}

// So the grid's edge never cuts a patch short.
pub proof fn keeps_its_patch_on_the_grid(mirror: Mirror, side: Side, spot: Spot) {
  require mirror.fits(side), mirror.faces(spot)
  claim spot.is_on(side) and mirror.reflect(spot).is_on(side)
}

fn is_corner(spot: Spot, side: Side) -> Bool { 0 <= spot.row <= side and 0 <= spot.column <= side }

pub fn Mirror.pairs(self, side: Side) -> List<Pair> {
  require @fits(side)

  // Each cell of the patch is paired with its reflection, and no other cell is.
  claim every cell in 0..side * side {
    @faces(spot_of(cell, side)) == result.any(pair => pair.front == cell)
  }

  claim every pair in result {
    0 <= pair.front < side * side
      and 0 <= pair.back < side * side
      and spot_of(pair.back, side) == @reflect(spot_of(pair.front, side))
  }

  // Each pair is counted once: no cell is in two pairs, or is paired with itself.
  claim every i, a in result {
    every j, b in result {
      a.front != b.back and (i == j or (a.front != b.front and a.back != b.back))
    }
  }

  var pairs = List<Pair>()
  for cell in 0..side * side {
    spot = spot_of(cell, side)
    if @faces(spot) {
      pairs.push(Pair { front: cell, back: @reflect(spot).cell(side) })
    }
  }

  pairs
}
