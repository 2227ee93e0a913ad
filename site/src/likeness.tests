import ./grid { Cell }
import ./light { Light }
import ./plate { Plate }
import ./shutter { Shutter }

pub fn compare(emblem: Str, trial: Str) -> Likeness {
  Likeness.of(
    Light.through(Plate.drawn(emblem), Shutter {}),
    Light.through(Plate.drawn(trial), Shutter {}),
  )
}

test "a spacing that occurs twice has to be matched twice" {
  // The first has the spacings 1, 1 and 2, and the second has 1, 2, 3, 4, 5 and 6.
  likeness = compare("ooo", "oo..o.o")
  expect likeness.percent() == 33
  expect likeness.describe() == "You have 2 of its 3 sets of stripes, and 4 stray sets."
}

test "lights without stripes are described too" {
  expect compare("o", ".").describe() == "Only one wall is lit."
  expect compare("o", "oo").describe()
    == "The emblem casts no stripes here, but you have 1 stray set."
  expect compare("oo", "o").describe() == "You have 0 of its 1 set of stripes."
  expect compare(".", ".").percent() == 100
}

test "only the very same light scores 100" (cells: List<Cell>, changed: Cell, shutter: Shutter) {
  var plate = Plate(cells)
  before = Light.through(plate, shutter)
  plate.toggle(changed)
  percent = Likeness.of(before, Light.through(plate, shutter)).percent()
  expect if shutter.uncovers(changed) { 0 <= percent < 100 } else { percent == 100 }
}
