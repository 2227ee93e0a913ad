// A plate of pinholes. The hidden emblem is one, and so is the player's trial plate.
import json { Json }
import ./grid { Cell, Move, side }

pub type Plate { pub readonly holes: List<Cell> }
  // A cell is either a hole or it isn't, so no cell is punched twice.
  // allow(slow-guard): a plate has at most 49 holes.
  claim every i in 0..@holes.size {
    every earlier in 0..i { @holes[earlier] != @holes[i] }
  }
  claim @holes.size <= side * side

pub Plate is Json

pub fn Plate.new(cells: [Cell] = []) -> Plate {
  claim every cell: Cell { result.holes.has(cell) == cells.has(cell) }

  var plate = Plate { holes: [] }
  for cell in cells {
    if not plate.has(cell) { plate.toggle(cell) }
  }

  plate
}

// Reads a drawing of rows with spaces between them, such as "o.. ..o", where each o is a hole.
pub fn Plate.drawn(drawing: Str) -> Plate {
  var cells = List<Cell>()
  for row, marks in drawing.words().list() {
    for column, mark in marks.bytes {
      if mark == 'o' {
        cells.push(Cell.at(column, row) else panic("the drawing is too large"))
      }
    }
  }

  Plate(cells)
}

pub fn Plate.has(self, cell: Cell) -> Bool { @holes.has(cell) }

// Punches the cell, or fills it in if it's a hole already.
pub fn Plate.toggle(edit self, cell: Cell) {
  claim @holes.has(cell) != old @holes.has(cell)
  claim every other: Cell { other == cell or @holes.has(other) == old @holes.has(other) }

  if @has(cell) { @holes.retain(hole => hole != cell) } else { @holes.push(cell) }
  proof pigeonhole_in_range(@holes, hole => hole.row * side + hole.column, 0, side * side)
}

// Returns none if the move would carry a hole off the grid.
pub fn Plate.moved(self, move: Move) -> Plate? {
  claim (result is none) == any from in @holes {
    every to: Cell { not carries(move, from, to) }
  }

  claim if result is some(moved) {
    moved.holes.size == @holes.size
      and every i, from in @holes { carries(move, from, moved.holes[i]) }
  }

  if @holes.any(hole => hole.moved(move) is none) { return none }
  Plate { holes: @holes.map(hole => hole.moved(move) else hole) }
}

// Whether the plates have the same holes, in whatever order those were punched.
pub fn Plate.is_same_as(self, other: Plate) -> Bool {
  claim result == every cell: Cell { @holes.has(cell) == other.holes.has(cell) }

  @holes.all(hole => other.has(hole)) and other.holes.all(hole => @has(hole))
}

// Whether the other plate is this one, shifted, half-turned, both or neither.
pub fn Plate.is_twin_of(self, other: Plate) -> Bool {
  claim result == any move: Move { @lands_on(other, move) }

  for right in 1 - side..side {
    invariant every move: Move { move.right >= right or not @lands_on(other, move) }

    for down in 1 - side..side {
      if @lands_on(other, Move { right, down }) { return true }
      if @lands_on(other, Move { right, down, is_turned: true }) { return true }
    }
  }

  false
}

pub fn Plate.lands_on(self, other: Plate, move: Move) -> Bool {
  spec reaches = every from in @holes {
    any to in other.holes { carries(move, from, to) }
  }

  spec covers = every to in other.holes {
    any from in @holes { carries(move, from, to) }
  }

  claim result == (reaches and covers)

  @moved(move) is some(moved) and moved.is_same_as(other)
}

// A shift keeps the difference between a hole and its image, and a half turn keeps their sum.
spec fn carries(move: Move, from: Cell, to: Cell) -> Bool {
  if move.is_turned {
    to.column + from.column == side - 1 + move.right and to.row + from.row == side - 1 + move.down
  } else {
    to.column - from.column == move.right and to.row - from.row == move.down
  }
}
