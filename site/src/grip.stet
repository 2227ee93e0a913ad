// A press on the trial plate, from when the pointer goes down until it comes up. A tap punches a
// cell or fills it in, and a drag carries a hole, whether it's an old one or the one just punched.
import ./grid { Cell }
import ./plate { Plate }

pub type Grip { others: Plate, pub readonly at: Cell, fills_in: Bool }

pub fn Grip.new(plate: Plate, cell: Cell) -> Grip {
  var others = plate
  if plate.has(cell) { others.toggle(cell) }
  Grip { others, at: cell, fills_in: plate.has(cell) }
}

// The hole waits where it is while the pointer passes over another one.
pub fn Grip.dragged_to(self, cell: Cell) -> Grip {
  if cell == @at or @others.has(cell) { return self }
  Grip { ..self, at: cell, fills_in: false }
}

pub fn Grip.while_held(self) -> Plate { Plate(@others.holes + [@at]) }

pub fn Grip.when_released(self) -> Plate {
  if @fills_in { @others } else { @while_held() }
}

test "a drag never loses a hole or disturbs the others" (
  cells: List<Cell>,
  from: Cell,
  path: List<Cell>,
) {
  plate = Plate(cells + [from])
  var grip = Grip(plate, from)
  for cell in path { grip = grip.dragged_to(cell) }
  expect grip.while_held().holes.size == plate.holes.size
  expect plate.holes.all(hole => hole == from or grip.when_released().has(hole))
}
