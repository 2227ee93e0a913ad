// Choosing what a hint says, from the chart's chosen cell to the spacing that's named. A round only
// records what `choose` returns.
import ./plate { Plate }
import ./round { Round }
import ./shutter { Shutter }
import ./spacing { Spacing, spacings }

// The spacing that the round's next hint names, or none if it has no hint left. The round passes in
// its emblem, which is private to it.
pub fn choose(round: Round, emblem: Plate, chosen: Spacing?) -> Spacing? {
  proved require identical(emblem, round.hidden_emblem())
  claim (result is none) == not round.has_hint_left()
  claim if result is some(named) { occurs(named, emblem) and not round.hints.has(named) }
  claim if aim(round, chosen) is some(aimed) and occurs(aimed, emblem) { result == aimed }

  // A hint repeats what the no-shutter chart says only once it has nothing else to name.
  claim if result is some(named) and round.has_paid_for(Shutter {}, named) {
    every other in spacings {
      not occurs(other, emblem) or round.hints.has(other) or round.has_paid_for(Shutter {}, other)
    }
  }

  if round.is_open { return none }
  if aim(round, chosen) is some(aimed) and occurs(aimed, emblem) { return aimed }

  // A hint has to be true, so one that misses names what an unaimed one does.
  charted = spacings.filter(spacing => round.has_read(Shutter {}, spacing))
  proof spacing.each_is_listed_once()
  prove every other in spacings { charted.has(other) == round.has_paid_for(Shutter {}, other) }
  most_useful(emblem, round.trial, round.hints, charted)
}

// The spacing that choosing this cell of the chart aims a hint at, if any. Choosing is free, so
// this mustn't ask whether the emblem has that spacing.
pub fn aim(round: Round, chosen: Spacing?) -> Spacing? {
  claim result is none or result == chosen
  claim if chosen is some(cell) {
    (result is none)
      == (not round.has_hint_left()
        or round.hints.has(cell)
        or round.has_paid_for(Shutter {}, cell))
  }

  spacing = try chosen
  if round.hints.has(spacing) or round.has_read(Shutter {}, spacing) { return none }
  if round.has_hint_left() { spacing } else { none }
}

// Returns a spacing of the emblem that hasn't been named yet, or none if all have been. `charted`
// has the spacings that the no-shutter chart has read.
fn most_useful(emblem: Plate, trial: Plate, named: [Spacing], charted: [Spacing]) -> Spacing? {
  claim if result is some(hint) { occurs(hint, emblem) and not named.has(hint) }

  // Hints run out only when every pair of holes has been named.
  claim (result is none) == all_are_named(emblem, named)

  // Nobody pays for what the chart already says, while there's anything else to tell.
  claim if result is some(hint) and charted.has(hint) {
    every other in spacings {
      not occurs(other, emblem) or named.has(other) or charted.has(other)
    }
  }

  proof spacing.each_is_listed_once()

  // What the chart hasn't read is the most use, then what the trial plate lacks, and of that the
  // widest, whose stripes are the hardest to count.
  spacings
    .filter(spacing => is_left(spacing, emblem, named))
    .max_by(
      spacing => (not charted.has(spacing), not occurs(spacing, trial), spacing.length_squared())
    )
}

// Whether the emblem has a spacing that hasn't been named.
pub fn any_is_left(emblem: Plate, named: [Spacing]) -> Bool {
  claim result == not all_are_named(emblem, named)

  proof spacing.each_is_listed_once()
  spacings.any(spacing => is_left(spacing, emblem, named))
}

fn is_left(spacing: Spacing, emblem: Plate, named: [Spacing]) -> Bool {
  occurs(spacing, emblem) and not named.has(spacing)
}

// Whether stepping by this spacing from one hole of the plate lands on another.
pub fn occurs(spacing: Spacing, plate: Plate) -> Bool {
  claim result == any a in plate.holes {
    any b in plate.holes { a != b and Spacing.between(a, b) == spacing }
  }

  plate.holes.any(from => plate.holes.any(to => {
    to != from and to.column == from.column + spacing.right and to.row == from.row + spacing.down
  }))
}

// From here on nothing runs.
pub spec fn all_are_named(emblem: Plate, named: [Spacing]) -> Bool {
  every a in emblem.holes {
    every b in emblem.holes { a == b or named.has(Spacing.between(a, b)) }
  }
}

// If the hint between these two rounds was aimed at a spacing of the emblem, it named that one.
pub spec fn named_its_aim_unless_it_missed(before: Round, chosen: Spacing?, after: Round) -> Bool {
  if aim(before, chosen) is some(aimed) and occurs(aimed, after.hidden_emblem()) {
    after.hints == before.hints + [aimed]
  } else {
    true
  }
}

// Otherwise the choice makes no difference, so a miss costs no more and still buys the best hint.
pub proof fn a_miss_changes_nothing(round: Round, chosen: Spacing) {
  spec emblem = round.hidden_emblem()

  require aim(round, chosen) is none or not occurs(chosen, emblem)

  claim identical(choose(round, emblem, chosen), choose(round, emblem, none))
}
