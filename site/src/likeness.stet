// How close the trial plate's light is to the emblem's. It looks only at the two lights, so it
// tells the player nothing that isn't in the pictures.
import ./light { Light }

// Each pair of holes makes one set of stripes, and these count the sets.
pub data Likeness { shared: Int, missing: Int, stray: Int, is_exact: Bool }

pub fn Likeness.of(emblem: Light, trial: Light) -> Likeness {
  var shared = 0
  for i, pairs in emblem.pairs { shared += min(pairs, trial.pairs[i]) }
  Likeness {
    shared,
    missing: emblem.pairs.sum() - shared,
    stray: trial.pairs.sum() - shared,
    is_exact: emblem == trial,
  }
}

// Stray stripes count against it too, or punching every cell would score full marks.
pub fn Likeness.percent(self) -> Int {
  if @is_exact { return 100 }
  if @shared == 0 { return 0 }
  100 * @shared / (@shared + max(@missing, @stray))
}

pub fn Likeness.headline(self) -> Text { "{@percent()}% alike." }

pub fn Likeness.describe(self) -> Text {
  if @is_exact { return "The two lights are exactly the same." }
  wanted = @shared + @missing
  strays = @stray.with_noun("stray set", "stray sets")
  if wanted == 0 {
    return if @stray == 0 {
      "Only one wall is lit."
    } else {
      "The emblem casts no stripes here, but you have {strays}."
    }
  }

  found = "You have {@shared} of its {wanted.with_noun("set", "sets")} of stripes"
  if @stray == 0 { "{found}." } else { "{found}, and {strays}." }
}
