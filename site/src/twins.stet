// The proof that an open shutter can't tell a plate from one that's shifted or half-turned. None of
// this file runs.
import ./grid { Cell, Move }
import ./light { Light, count_ends, count_partners, lit_holes }
import ./plate { Plate }
import ./shutter { Shutter }
import ./spacing { Spacing }

pub proof fn twins_cast_the_same_light(plate: Plate, other: Plate) {
  require plate.is_twin_of(other)
  claim Light.through(plate, Shutter {}) == Light.through(other, Shutter {})

  prove every move: Move {
    if plate.lands_on(other, move) { has_same_pairs(plate.holes, other.holes) }
  } by {
    if plate.moved(move) is some(moved) and moved.is_same_as(other) {
      moving_keeps_the_pairs(plate.holes, moved.holes, move)
      same_holes_are_a_reordering(moved, other)
      reordering_keeps_the_pairs(moved.holes, other.holes)
    }
  }

  prove has_same_pairs(plate.holes, other.holes)

  open_shutter_lights_every_hole(plate)
  open_shutter_lights_every_hole(other)
}

// The order in which holes were punched makes no difference, behind any shutter.
pub proof fn same_holes_cast_the_same_light(plate: Plate, other: Plate, shutter: Shutter) {
  require plate.is_same_as(other)
  claim Light.through(plate, shutter) == Light.through(other, shutter)

  same_holes_are_a_reordering(plate, other)
  permutation_filter(plate.holes, other.holes, hole => shutter.uncovers(hole))
  reordering_keeps_the_pairs(lit_holes(plate, shutter), lit_holes(other, shutter))
}

spec fn has_same_pairs(holes: [Cell], others: [Cell]) -> Bool {
  holes.size == others.size
    and every spacing: Spacing { count_ends(holes, spacing) == count_ends(others, spacing) }
}

proof fn open_shutter_lights_every_hole(plate: Plate) {
  claim identical(lit_holes(plate, Shutter {}), plate.holes)
}

proof fn same_holes_are_a_reordering(plate: Plate, other: Plate) {
  require plate.is_same_as(other)
  claim is_permutation(plate.holes, other.holes)
}

proof fn reordering_keeps_the_pairs(holes: [Cell], reordered: [Cell]) {
  require is_permutation(holes, reordered)
  claim has_same_pairs(holes, reordered)

  prove every spacing: Spacing { count_ends(holes, spacing) == count_ends(reordered, spacing) } by {
    sum_same(
      holes,
      hole => count_partners(hole, holes, spacing),
      hole => count_partners(hole, reordered, spacing),
    )
    permutation_sum(holes, reordered, hole => count_partners(hole, reordered, spacing))
  }
}

spec fn is_carried(holes: [Cell], moved: [Cell], move: Move) -> Bool {
  holes.size == moved.size and every i in 0..holes.size { holes[i].moved(move) == some(moved[i]) }
}

proof fn moving_keeps_the_pairs(holes: [Cell], moved: [Cell], move: Move) {
  require is_carried(holes, moved, move)
  claim has_same_pairs(holes, moved)

  prove every spacing: Spacing { count_ends(holes, spacing) == count_ends(moved, spacing) } by {
    moving_keeps_the_ends(holes, moved, move, spacing, holes.size)
  }
}

// By induction on the first `count` holes.
proof fn moving_keeps_the_ends(
  holes: [Cell],
  moved: [Cell],
  move: Move,
  spacing: Spacing,
  count: Int,
) {
  require is_carried(holes, moved, move), 0 <= count <= holes.size
  claim holes[..count].sum(hole => count_partners(hole, holes, spacing))
    == moved[..count].sum(hole => count_partners(hole, moved, spacing))

  if count > 0 {
    moving_keeps_the_partners(holes[count - 1], moved[count - 1], holes, moved, move, spacing)
    moving_keeps_the_ends(holes, moved, move, spacing, count - 1)
  }
}

proof fn moving_keeps_the_partners(
  hole: Cell,
  moved_hole: Cell,
  holes: [Cell],
  moved: [Cell],
  move: Move,
  spacing: Spacing,
) {
  require hole.moved(move) == some(moved_hole), is_carried(holes, moved, move)
  claim count_partners(hole, holes, spacing) == count_partners(moved_hole, moved, spacing)

  if holes.size > 0 {
    // This is the heart of it. A shift keeps a spacing, and a half turn only swaps its ends.
    prove Spacing.between(hole, holes[0]) == Spacing.between(moved_hole, moved[0])
    moving_keeps_the_partners(hole, moved_hole, holes[1..], moved[1..], move, spacing)
  }
}
