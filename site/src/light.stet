// What a plate does to a beam, in whole numbers.
//
// Far from the plate, each hole adds an even glow and each pair of holes adds one set of stripes,
// which depends only on the pair's spacing. So those counts decide the whole picture, and two
// lights can be compared exactly, with no tolerance. wave.stet turns one into pixels.
import ./grid { Cell, side }
import ./plate { Plate }
import ./shutter { Shutter }
import ./spacing { Spacing, spacings }

// `pairs` says how many pairs of lit holes have each of the `spacings`.
pub type Light { pub readonly holes: Size, pub readonly pairs: List<Int> }
  claim @pairs.size == spacings.size

// This is the only way to make a Light, whether the plate is the emblem or the player's.
pub fn Light.through(plate: Plate, shutter: Shutter) -> Light {
  claim result.holes == in_window(plate, shutter).size
  claim every i, spacing in spacings {
    result.pairs[i] == pairs_apart(in_window(plate, shutter), spacing)
  }

  lit = lit_holes(plate, shutter)

  // The shutter passes the holes that the claims count.
  prove identical(lit, in_window(plate, shutter))

  // No listed spacing is zero, which would pair a hole with itself.
  proof spacing.each_is_listed_once()
  Light { holes: lit.size, pairs: spacings.map(spacing => count_pairs(lit, spacing)) }
}

// How many pairs of the holes that the shutter lights have this one spacing.
pub fn count_lit_pairs(plate: Plate, shutter: Shutter, spacing: Spacing) -> Int {
  proved require spacing.is_real()
  claim result == pairs_apart(in_window(plate, shutter), spacing)

  count_pairs(lit_holes(plate, shutter), spacing)
}

fn count_pairs(holes: [Cell], spacing: Spacing) -> Int {
  proved require holes.size <= side * side and spacing.is_real()
  claim result == pairs_apart(holes, spacing)
  claim never panics

  var ends = 0
  for i, hole in holes {
    invariant 0 <= ends <= side * side * i

    ends += count_partners(hole, holes, spacing)
  }

  proof each_pair_has_two_ends(holes, spacing)
  ends / 2
}

pub fn lit_holes(plate: Plate, shutter: Shutter) -> List<Cell> {
  plate.holes.filter(hole => shutter.uncovers(hole))
}

// Each pair of holes that has this spacing is met twice, once from each of its ends.
pub spec fn count_ends(holes: [Cell], spacing: Spacing) -> Int {
  holes.sum(hole => count_partners(hole, holes, spacing))
}

pub fn count_partners(hole: Cell, holes: [Cell], spacing: Spacing) -> Int {
  holes.count(other => Spacing.between(hole, other) == spacing)
}

// From here on nothing runs. The spec functions below say what a light is, and call none of the
// code above, so that a slip there can't change the claims too.
pub spec fn in_window(plate: Plate, shutter: Shutter) -> [Cell] {
  plate.holes.filter(hole => {
    shutter.left <= hole.column <= shutter.right and shutter.top <= hole.row <= shutter.bottom
  })
}

pub spec fn pairs_apart(holes: [Cell], step: Spacing) -> Int {
  holes.sum(from => steps_from(from, holes, step))
}

spec fn steps_from(from: Cell, holes: [Cell], step: Spacing) -> Int {
  holes.count(to => is_step(from, to, step))
}

spec fn steps_to(to: Cell, holes: [Cell], step: Spacing) -> Int {
  holes.count(from => is_step(from, to, step))
}

spec fn is_step(from: Cell, to: Cell, step: Spacing) -> Bool {
  to.column - from.column == step.right and to.row - from.row == step.down
}

// Two lights never pass for the same if any set of stripes differs, wherever on the grid it's from.
pub proof fn no_difference_is_missed(plate: Plate, other: Plate, shutter: Shutter, step: Spacing) {
  require Light.through(plate, shutter) == Light.through(other, shutter) and step.is_real()
  claim pairs_apart(in_window(plate, shutter), step) == pairs_apart(in_window(other, shutter), step)

  spacing.each_is_listed_once()
}

// Two holes that are this far apart count as at least one pair.
pub proof fn a_pair_is_counted(holes: [Cell], step: Spacing) {
  require any from in holes {
    any to in holes {
      to.column - from.column == step.right and to.row - from.row == step.down
    }
  }

  claim pairs_apart(holes, step) >= 1
}

pub proof fn each_pair_has_two_ends(holes: [Cell], spacing: Spacing) {
  require spacing.is_real()
  claim count_ends(holes, spacing) == 2 * pairs_apart(holes, spacing)

  prove every hole in holes {
    count_partners(hole, holes, spacing)
      == steps_from(hole, holes, spacing) + steps_to(hole, holes, spacing)
  }

  // Every step that leaves one hole reaches another, so there are as many of each.
  sum_by_rows_or_columns(
    holes,
    holes,
    (from, to) => Int(is_step(from, to, spacing)),
    from => steps_from(from, holes, spacing),
    to => steps_to(to, holes, spacing),
  )
  sum_of_parts(
    holes,
    hole => count_partners(hole, holes, spacing),
    from => steps_from(from, holes, spacing),
    to => steps_to(to, holes, spacing),
  )
}

proof fn sum_of_parts(
  holes: [Cell],
  whole: fn(Cell) -> Int,
  first: fn(Cell) -> Int,
  second: fn(Cell) -> Int,
) {
  require every hole in holes { whole(hole) == first(hole) + second(hole) }
  claim holes.sum(whole) == holes.sum(first) + holes.sum(second)
}
