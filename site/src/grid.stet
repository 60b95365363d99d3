// The square grid, and the two ways of naming a place on it.
import json { Json }

pub type Side = Int where 2 <= it <= 8
pub type Shade = black | white
Shade is Json

// A cell's number, counting along each row from the top left corner.
pub type Cell = Int

// A row and a column, which may be off the grid.
pub data Spot { row: Int, column: Int }

pub fn Shade.opposite(self) -> Shade {
  if self == :black { :white } else { :black }
}

pub fn spot_of(cell: Cell, side: Side) -> Spot { Spot { row: cell / side, column: cell % side } }

pub fn Spot.is_on(self, side: Side) -> Bool { 0 <= @row < side and 0 <= @column < side }

pub fn Spot.cell(self, side: Side) -> Cell {
  require @is_on(side)
  claim 0 <= result < side * side and spot_of(result, side) == self

  @row * side + @column
}

pub fn column_name(column: Int) -> Str { "ABCDEFGH"[column..column + 1] }

// Names a cell as a spreadsheet would, such as "C2".
pub fn cell_name(cell: Cell, side: Side) -> Text {
  spot = spot_of(cell, side)
  "{column_name(spot.column)}{spot.row + 1}"
}

expect cell_name(0, 5) == "A1"
expect cell_name(7, 5) == "C2"
expect cell_name(63, 8) == "H8"
