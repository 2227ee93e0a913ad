import ./grid { Cell, Move }
import ./plate { Plate }
import ./shutter { Shutter }

const emblem = Plate.drawn("oo.o o...")
const shifted = Plate.drawn(". . ..oo.o ..o...")
const turned = Plate.drawn("...o o.oo")
const whole = Exposure { beam: :jade, shutter: Shutter {} }
const left_edge = Exposure { beam: :ruby, shutter: Shutter { right: 1 } }

test "shifted and half-turned answers are accepted while the shutter has stayed open" {
  expect judge(each(emblem, shifted, turned), emblem, [whole]) == :accepted
}

test "they're refused once a shutter test has told them apart" {
  expect judge(each(shifted, turned), emblem, [whole, left_edge]) == :misplaced(1)
  expect judge(emblem, emblem, [whole, left_edge]) == :accepted
}

test "a shutter test that can't tell them apart doesn't refuse them" {
  top_half = Exposure { beam: :jade, shutter: Shutter { bottom: 3 } }
  expect judge(each(shifted, turned), emblem, [whole, top_half]) == :accepted
}

test "another shape is refused, with the first picture that shows it if there is one" {
  other = Plate.drawn("oo..o o....")
  expect judge(other, emblem, [left_edge, whole]) == :contradicted(1)
  expect judge(other, emblem, [left_edge]) == :wrong
  expect judge(Plate(), emblem, []) == :wrong
}

test "a different shape that casts the very same light is still refused" {
  // Each is a row of holes that's copied to three places, and the second has that row reversed.
  first = Plate.drawn("oo.o oo.o . oo.o")
  second = Plate.drawn("o.oo o.oo . o.oo")
  expect judge(second, first, [whole]) == :wrong
}

test "any move of any emblem is accepted after open exposures" (cells: List<Cell>, move: Move) {
  plate = Plate(cells)
  if plate.moved(move) is some(moved) { expect judge(moved, plate, [whole]) == :accepted }
}
