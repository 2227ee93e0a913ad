// The proof that an open shutter can't tell a plate from one that's shifted or half-turned. None of
// this file runs.
import ./grid { Cell, Move }
import ./light { Light, count_ends, in_window, pairs_apart }
import ./plate { Plate }
import ./shutter { Shutter }
import ./spacing { Spacing, spacings }

pub proof fn twins_cast_the_same_light(plate: Plate, other: Plate) {
  require plate.is_twin_of(other)
  claim Light.through(plate, Shutter {}) == Light.through(other, Shutter {})

  prove every move: Move {
    if plate.lands_on(other, move) { has_same_pairs(plate.holes, other.holes) }
  } by {
    if plate.moved(move) is some(moved) and moved.is_same_as(other) {
      moving_keeps_the_pairs(plate.holes, moved.holes, move)
      reordering_keeps_the_pairs(moved.holes, other.holes)
    }
  }

  // With the shutter open, the lit holes are all the holes.
  open_shutter_lights_every_hole(plate)
  same_pairs_cast_the_same_light(plate, other, Shutter {})
}

// The order in which holes were punched makes no difference, behind any shutter.
pub proof fn same_holes_cast_the_same_light(plate: Plate, other: Plate, shutter: Shutter) {
  require plate.is_same_as(other)
  claim Light.through(plate, shutter) == Light.through(other, shutter)

  same_holes_are_a_reordering(plate, other)
  reordering_keeps_the_pairs(in_window(plate, shutter), in_window(other, shutter))
  same_pairs_cast_the_same_light(plate, other, shutter)
}

proof fn same_pairs_cast_the_same_light(plate: Plate, other: Plate, shutter: Shutter) {
  require has_same_pairs(in_window(plate, shutter), in_window(other, shutter))
  claim Light.through(plate, shutter) == Light.through(other, shutter)

  spacing.each_is_listed_once()
  prove every step in spacings {
    pairs_apart(in_window(plate, shutter), step) == pairs_apart(in_window(other, shutter), step)
  } by {
    // On each plate, the pairs are half of their ends.
    light.each_pair_has_two_ends(in_window(plate, shutter), step)
    light.each_pair_has_two_ends(in_window(other, shutter), step)
  }
}

spec fn has_same_pairs(holes: [Cell], others: [Cell]) -> Bool {
  holes.size == others.size
    and every spacing: Spacing { count_ends(holes, spacing) == count_ends(others, spacing) }
}

proof fn open_shutter_lights_every_hole(plate: Plate) {
  claim identical(in_window(plate, Shutter {}), plate.holes)
}

proof fn same_holes_are_a_reordering(plate: Plate, other: Plate) {
  require plate.is_same_as(other)
  claim is_permutation(plate.holes, other.holes)
}

proof fn reordering_keeps_the_pairs(holes: [Cell], reordered: [Cell]) {
  require is_permutation(holes, reordered)
  claim has_same_pairs(holes, reordered)
}

spec fn is_carried(holes: [Cell], moved: [Cell], move: Move) -> Bool {
  holes.size == moved.size and every i in 0..holes.size { holes[i].moved(move) == some(moved[i]) }
}

proof fn moving_keeps_the_pairs(holes: [Cell], moved: [Cell], move: Move) {
  require is_carried(holes, moved, move)
  claim has_same_pairs(holes, moved)

  // This is the heart of it. A shift keeps each pair's spacing, and a half turn only swaps its
  // ends.
  prove every spacing: Spacing { count_ends(holes, spacing) == count_ends(moved, spacing) }
}
