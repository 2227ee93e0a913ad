// What a plate does to a beam, in whole numbers.
//
// Far from the plate, each hole adds an even glow and each pair of holes adds one set of stripes,
// which depends only on the pair's spacing. So those counts decide the whole picture, and two
// lights can be compared exactly, with no tolerance. wall.stet turns one into pixels.
import ./grid { Cell, side }
import ./plate { Plate }
import ./shutter { Shutter }
import ./spacing { Spacing, spacings }

// `pairs` says how many pairs of lit holes have each of the `spacings`.
pub type Light { pub readonly holes: Size, pub readonly pairs: List<Int> }
  claim @pairs.size == spacings.size

// This is the only way to make a Light, whether the plate is the emblem or the player's.
pub fn Light.through(plate: Plate, shutter: Shutter) -> Light {
  claim result.holes == lit_holes(plate, shutter).size
  claim every i, spacing in spacings {
    result.pairs[i] == count_ends(lit_holes(plate, shutter), spacing) / 2
  }

  lit = lit_holes(plate, shutter)
  Light { holes: lit.size, pairs: spacings.map(spacing => count_pairs(lit, spacing)) }
}

fn count_pairs(holes: [Cell], spacing: Spacing) -> Int {
  proved require holes.size <= side * side
  claim result == count_ends(holes, spacing) / 2
  claim never panics

  var ends = 0
  for i, hole in holes {
    invariant 0 <= ends <= side * side * i

    ends += count_partners(hole, holes, spacing)
  }

  ends / 2
}

pub fn lit_holes(plate: Plate, shutter: Shutter) -> List<Cell> {
  plate.holes.filter(hole => shutter.uncovers(hole))
}

// Each pair of holes that has this spacing is met twice, once from each of its ends.
pub spec fn count_ends(holes: [Cell], spacing: Spacing) -> Int {
  holes.sum(hole => count_partners(hole, holes, spacing))
}

pub fn count_partners(hole: Cell, holes: [Cell], spacing: Spacing) -> Int {
  holes.count(other => Spacing.between(hole, other) == spacing)
}
