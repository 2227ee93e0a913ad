// Whether the gate takes a trial plate for its emblem.
import ./beam { Beam }
import ./grid { Move }
import ./light { Light }
import ./plate { Plate }
import ./shutter { Shutter }
import ./twins

// The settings with which one picture was taken.
pub data Exposure { beam: Beam, shutter: Shutter }

pub type Verdict =
  | accepted
  // It's the emblem's twin, but the exposure at this index has told the two apart.
  | misplaced(exposure: Size)
  // It's another shape, as the exposure at this index shows.
  | contradicted(exposure: Size)
  // It's another shape, though no picture so far shows that.
  | wrong

// The rule as the brief has it. Shifted or half-turned answers are accepted until a shutter test
// has told them apart.
pub spec fn is_acceptable(trial: Plate, emblem: Plate, exposures: [Exposure]) -> Bool {
  emblem.is_twin_of(trial) and every exposure in exposures {
    exposure.shutter.is_open() or looks_alike(exposure, emblem, trial)
  }
}

// The claims use this and the code uses `tells_apart`, so that one slip can't change both.
spec fn looks_alike(exposure: Exposure, emblem: Plate, trial: Plate) -> Bool {
  Light.through(emblem, exposure.shutter) == Light.through(trial, exposure.shutter)
}

pub fn judge(trial: Plate, emblem: Plate, exposures: [Exposure]) -> Verdict {
  claim (result == :accepted) == is_acceptable(trial, emblem, exposures)

  // An answer that disagrees with any picture never opens the gate.
  claim if result == :accepted {
    every exposure in exposures { looks_alike(exposure, emblem, trial) }
  }

  // The player is only ever sent to look at a picture that really differs.
  claim if result is :misplaced(at) | :contradicted(at) {
    at < exposures.size and not looks_alike(exposures[at], emblem, trial)
  }

  claim if result is :misplaced(at) { not exposures[at].shutter.is_open() }

  // "Right shape!" is said only of a twin, and "no picture shows why" only when none does.
  claim (result is :accepted | :misplaced(_)) == emblem.is_twin_of(trial)
  claim if result == :wrong {
    every exposure in exposures { looks_alike(exposure, emblem, trial) }
  }

  is_twin = emblem.is_twin_of(trial)
  if is_twin {
    proof twins.twins_cast_the_same_light(emblem, trial)
  }

  match exposures.find_where(exposure => tells_apart(exposure, emblem, trial)) {
    some(at) => if is_twin { :misplaced(at) } else { :contradicted(at) }
    none => if is_twin { :accepted } else { :wrong }
  }
}

fn tells_apart(exposure: Exposure, emblem: Plate, trial: Plate) -> Bool {
  Light.through(emblem, exposure.shutter) != Light.through(trial, exposure.shutter)
}

// Whatever pictures have been taken, there's an answer that opens the gate.
pub proof fn the_emblem_is_never_refused(trial: Plate, emblem: Plate, exposures: [Exposure]) {
  require emblem.is_same_as(trial)
  claim judge(trial, emblem, exposures) == :accepted

  prove emblem.lands_on(trial, Move {})
  prove every exposure in exposures { not tells_apart(exposure, emblem, trial) } by {
    twins.same_holes_cast_the_same_light(emblem, trial, exposure.shutter)
  }
}
