// Choosing what a hint says.
import ./grid { Cell }
import ./plate { Plate }
import ./spacing { Spacing, spacings }

// Whether stepping by this spacing from one hole of the plate lands on another.
pub fn occurs(spacing: Spacing, plate: Plate) -> Bool {
  claim result == any a in plate.holes {
    any b in plate.holes { a != b and Spacing.between(a, b) == spacing }
  }

  plate.holes.any(from => plate.holes.any(to => {
    to != from and to.column == from.column + spacing.right and to.row == from.row + spacing.down
  }))
}

// Returns a spacing of the emblem that hasn't been named yet, or none if all have been. `charted`
// has the spacings that the no-shutter chart has read.
pub fn choose(emblem: Plate, trial: Plate, named: [Spacing], charted: [Spacing] = []) -> Spacing? {
  claim if result is some(hint) { occurs(hint, emblem) and not named.has(hint) }

  // Hints run out only when every pair of holes has been named.
  claim (result is none) == all_are_named(emblem, named)

  // Nobody pays for what the chart already says, while there's anything else to tell.
  claim if result is some(hint) and charted.has(hint) {
    every other in spacings {
      not occurs(other, emblem) or named.has(other) or charted.has(other)
    }
  }

  proof spacing.each_is_listed_once()

  // What the chart hasn't read is the most use, then what the trial plate lacks, and of that the
  // widest, whose stripes are the hardest to count.
  spacings
    .filter(spacing => occurs(spacing, emblem) and not named.has(spacing))
    .max_by(
      spacing => (not charted.has(spacing), not occurs(spacing, trial), spacing.length_squared())
    )
}

pub spec fn all_are_named(emblem: Plate, named: [Spacing]) -> Bool {
  every a in emblem.holes {
    every b in emblem.holes { a == b or named.has(Spacing.between(a, b)) }
  }
}

test "a hint names the widest spacing that the trial plate lacks" {
  emblem = Plate.drawn("o...o .o...")
  (widest, next) = (Spacing { right: 4, down: 0 }, Spacing { right: -3, down: 1 })
  expect choose(emblem, Plate(), []) == widest
  expect choose(emblem, Plate(), [widest]) == next
  expect choose(emblem, Plate.drawn(". .o...o"), []) == next
}

test "a hint puts what the chart hasn't read before all else, and then names the rest" {
  emblem = Plate.drawn("o...o .o...")
  (widest, next) = (Spacing { right: 4, down: 0 }, Spacing { right: -3, down: 1 })
  narrowest = Spacing { right: 1, down: 1 }
  expect choose(emblem, Plate.drawn("o .o"), [], charted: [widest, next]) == narrowest
  expect choose(emblem, Plate(), [narrowest], charted: [widest, next]) == widest
}

test "hints run out only when every pair of holes has been named" (cells: List<Cell>) {
  emblem = Plate(cells)
  var named = List<Spacing>()
  while choose(emblem, Plate(), named) is some(hint) { named.push(hint) }
  for a in emblem.holes {
    for b in emblem.holes { expect named.has(Spacing.between(a, b)) == (a != b) }
  }
}
