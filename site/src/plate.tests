import ./grid { Cell, Move }

const flag = Plate.drawn("oo o. o.")

test "a drawing is read across and then down" {
  expect Plate.drawn("..o o..").holes == [Cell { column: 2, row: 0 }, Cell { column: 0, row: 1 }]
}

test "punching a hole again fills it in" {
  var plate = Plate.drawn("o.o")
  plate.toggle(Cell { column: 0, row: 0 })
  plate.toggle(Cell { column: 1, row: 1 })
  expect plate == Plate.drawn("..o .o.")
}

test "a plate shifts, but not over the edge" {
  expect flag.moved(Move { right: 2, down: 1 }) == Plate.drawn(". ..oo ..o ..o")
  expect flag.moved(Move { right: -1 }) is none
  expect flag.moved(Move { down: 5 }) is none
}

test "a half turn is about the middle of the grid" {
  turned = flag.moved(Move { is_turned: true }) else panic("a half turn stays on the grid")
  expect turned.is_same_as(Plate.drawn(". . . . ......o ......o .....oo"))
}

test "shifts and half turns are twins, but mirror images and quarter turns aren't" {
  expect flag.is_twin_of(flag)
  expect flag.is_twin_of(Plate.drawn(". . . . .....oo .....o .....o"))
  expect flag.is_twin_of(Plate.drawn(".o .o oo"))
  expect not flag.is_twin_of(Plate.drawn("oo .o .o"))
  expect not flag.is_twin_of(Plate.drawn("ooo ..o"))
  expect not flag.is_twin_of(Plate.drawn("oo o. o. o."))
  expect not flag.is_twin_of(Plate.drawn("oo o."))
  expect not flag.is_twin_of(Plate())
}
