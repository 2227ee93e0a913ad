// Four blades that close in from the edges of a plate, and leave a window between them.
import ./grid { Cell, Line, side }
import ./spacing { Spacing }

// The first and last columns and rows that are left uncovered. By default it's wide open.
pub data Shutter { left: Line = 0, right: Line = side - 1, top: Line = 0, bottom: Line = side - 1 }
  where left <= right and top <= bottom

// The window that has these two cells in opposite corners.
pub fn Shutter.between(corner: Cell, opposite: Cell) -> Shutter {
  claim result.uncovers(corner) and result.uncovers(opposite)
  claim result.right - result.left == (corner.column - opposite.column).abs()
  claim result.bottom - result.top == (corner.row - opposite.row).abs()

  Shutter {
    left: min(corner.column, opposite.column),
    right: max(corner.column, opposite.column),
    top: min(corner.row, opposite.row),
    bottom: max(corner.row, opposite.row),
  }
}

pub fn Shutter.uncovers(self, cell: Cell) -> Bool {
  @left <= cell.column <= @right and @top <= cell.row <= @bottom
}

// Whether the window has room for two holes that far apart.
pub fn Shutter.fits(self, spacing: Spacing) -> Bool {
  spacing.right.abs() <= @right - @left and spacing.down <= @bottom - @top
}

// Only an exposure that covers nothing is let off being a shutter test.
pub fn Shutter.is_open(self) -> Bool {
  claim result == every cell: Cell { @uncovers(cell) }

  spec (first, last) = (Cell { column: 0, row: 0 }, Cell { column: side - 1, row: side - 1 })
  prove if every cell: Cell { @uncovers(cell) } { @uncovers(first) and @uncovers(last) }
  self == Shutter {}
}

// Names the window by its corners, as in "B1–D7", unless the shutter covers nothing.
pub fn Shutter.name(self) -> Text {
  if @is_open() { return "No shutter" }
  (first, last) = (Cell { column: @left, row: @top }, Cell { column: @right, row: @bottom })
  if first == last { first.name() } else { "{first.name()}–{last.name()}" }
}

expect Shutter.between(Cell { column: 5, row: 1 }, Cell { column: 2, row: 3 })
  == Shutter { left: 2, right: 5, top: 1, bottom: 3 }
