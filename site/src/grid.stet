// The grid that both plates share. A place on it is always a whole cell.

pub const side = 7

// The number of a row or a column, counted from the top left.
pub type Line = Int where 0 <= it < side

// How far one line can be from another, in either direction.
pub type Offset = Int where -side < it < side

pub data Cell { column: Line, row: Line }

// Returns none if that place is off the grid.
pub fn Cell.at(column: Int, row: Int) -> Cell? {
  Cell { column: try Line.of(column), row: try Line.of(row) }
}

// The cell that's nearest to a point, which is given as fractions of the grid's width and height.
pub fn Cell.nearest(across: F64, down: F64) -> Cell {
  Cell {
    column: (across * F64(side)).floor().to_int_clamped(0, side - 1),
    row: (down * F64(side)).floor().to_int_clamped(0, side - 1),
  }
}

// Columns have letters and rows have numbers, so the top left cell is A1.
pub fn column_name(column: Line) -> Text { "{Char(u8('A') + u8(column))}" }
pub fn Cell.name(self) -> Text { "{column_name(@column)}{@row + 1}" }

// Every cell, in reading order.
pub const cells: List<Cell> =
  List.filled_by(side * side, i => Cell { column: i % side, row: i / side })

// A half turn about the middle of the grid, if there is one, and then a shift.
pub data Move { right: Offset = 0, down: Offset = 0, is_turned: Bool = false }

// Returns none if the move carries the cell off the grid.
pub fn Cell.moved(self, move: Move) -> Cell? {
  if move.is_turned {
    Cell.at(side - 1 - @column + move.right, side - 1 - @row + move.down)
  } else {
    Cell.at(@column + move.right, @row + move.down)
  }
}
