import ./grid { Cell }
import ./plate { Plate }
import ./shutter { Shutter }
import ./spacing { Spacing, spacings }

fn stripes(light: Light) -> List<(Int, Int, Int)> {
  var found = List<(Int, Int, Int)>()
  for i, spacing in spacings {
    if light.pairs[i] > 0 { found.push((spacing.right, spacing.down, light.pairs[i])) }
  }

  found
}

test "every pair of holes is counted once, under its spacing" {
  light = Light.through(Plate.drawn("o.o.o .o..."), Shutter {})
  expect light.holes == 4
  expect stripes(light) == [(2, 0, 2), (4, 0, 1), (-3, 1, 1), (-1, 1, 1), (1, 1, 1)]
}

test "holes behind the shutter add nothing" {
  light = Light.through(Plate.drawn("o.o.o .o..."), Shutter { left: 1, bottom: 0 })
  expect light.holes == 2 and stripes(light) == [(2, 0, 1)]
}

test "no pair is lost" (cells: List<Cell>, shutter: Shutter) {
  light = Light.through(Plate(cells), shutter)
  expect light.pairs.sum() == light.holes * (light.holes - 1) / 2
}

test "a shutter can tell a shifted plate from the first" {
  (plate, shifted) = (Plate.drawn("o.o"), Plate.drawn(".o.o"))
  expect Light.through(plate, Shutter {}) == Light.through(shifted, Shutter {})
  expect Light.through(plate, Shutter { right: 2 }) != Light.through(shifted, Shutter { right: 2 })
}
