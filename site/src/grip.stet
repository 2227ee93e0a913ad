// A press on the trial plate, from when the pointer goes down until it comes up. A tap punches a
// cell or fills it in, and a drag carries a hole, whether it's an old one or the one just punched.
import ./grid { Cell }
import ./plate { Plate }

pub type Grip { others: Plate, pub readonly at: Cell, fills_in: Bool }
  // The held hole is never on top of another, where letting go would lose one.
  claim not @others.has(@at)

pub fn Grip.new(plate: Plate, cell: Cell) -> Grip {
  claim result.at == cell
  claim every other: Cell {
    result.others.has(other) == (plate.has(other) and other != cell)
  }

  // A tap changes that cell, and no other.
  claim every other: Cell {
    result.when_released().has(other) == (plate.has(other) != (other == cell))
  }

  var others = plate
  if plate.has(cell) { others.toggle(cell) }
  Grip { others, at: cell, fills_in: plate.has(cell) }
}

// The hole waits where it is while the pointer passes over another one.
pub fn Grip.dragged_to(self, cell: Cell) -> Grip {
  claim identical(result.others, @others)
    and result.at == if @others.has(cell) { @at } else { cell }

  // Once it has moved, the hole is put down where it's let go.
  claim if result.at == @at {
    identical(result, self)
  } else {
    every other: Cell {
      result.when_released().has(other) == (@others.has(other) or other == cell)
    }
  }

  if cell == @at or @others.has(cell) { return self }
  Grip { ..self, at: cell, fills_in: false }
}

pub fn Grip.while_held(self) -> Plate { Plate(@others.holes + [@at]) }

pub fn Grip.when_released(self) -> Plate {
  if @fills_in { @others } else { @while_held() }
}

test "a drag never loses a hole or disturbs the others" (
  cells: List<Cell>,
  from: Cell,
  path: List<Cell>,
) {
  plate = Plate(cells + [from])
  var grip = Grip(plate, from)
  for cell in path { grip = grip.dragged_to(cell) }
  expect grip.while_held().holes.size == plate.holes.size
  expect plate.holes.all(hole => hole == from or grip.when_released().has(hole))
}
