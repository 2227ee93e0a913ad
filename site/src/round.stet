// One player's work on one gate. The emblem is private to this file, so the rest of the page learns
// about it only through what the player has paid for. After the round and its rules come three
// parts: what the page may ask of it, what the chart has read, and the plays.
import json { Json }
import ./grid { Cell }
import ./hint
import ./light { Light, in_window, pairs_apart }
import ./plate { Plate }
import ./shutter { Shutter }
import ./spacing { Spacing }
import ./twins
import ./verdict { Exposure, Verdict, judge }

pub type Round {
  emblem: Plate,
  pub readonly trial: Plate,
  pub readonly exposures: List<Exposure> = [],
  pub readonly hints: List<Spacing> = [],
  pub readonly is_open: Bool = false,
}
  // Hints name only a spacing that really occurs between two hidden holes.
  claim every named in @hints { hint.occurs(named, @emblem) }
  // Nobody pays twice for the same picture or the same hint.
  // allow(slow-guard): each exposure took a click, so there are few.
  claim every i in 0..@exposures.size {
    every earlier in 0..i { @exposures[earlier] != @exposures[i] }
  }
  // allow(slow-guard): there are only 84 spacings.
  claim every i in 0..@hints.size {
    every earlier in 0..i { @hints[earlier] != @hints[i] }
  }
  // A gate only stands open for an answer that it accepts.
  claim if @is_open { judge(@trial, @emblem, @exposures) == :accepted }
  // This binds each method that changes a round, even one that's added later.
  claim every method { @follows(old self) }

pub Round is Json

// No play swaps the emblem, takes back a picture or a hint, or changes a gate that has opened.
pub spec fn Round.follows(self, earlier: Round) -> Bool {
  identical(@emblem, earlier.emblem)
    and extends(@exposures, earlier.exposures)
    and extends(@hints, earlier.hints)
    and (not earlier.is_open or identical(self, earlier))
}

spec fn extends<T: Exact>(list: [T], start: [T]) -> Bool {
  start.size <= list.size and every i in 0..start.size { identical(list[i], start[i]) }
}

// So that holds however many plays there are, and the score is never refunded.
pub proof fn plays_add_up(first: Round, second: Round, third: Round) {
  require second.follows(first) and third.follows(second)
  claim third.follows(first) and third.cost() >= first.cost()
}

// Whatever is played after a picture has told a plate from the emblem, that plate stays out.
pub proof fn told_apart_for_good(earlier: Round, later: Round, exposure: Exposure) {
  require later.follows(earlier) and earlier.exposures.has(exposure)
  require Light.through(later.trial, exposure.shutter)
    != Light.through(earlier.emblem, exposure.shutter)

  claim not later.is_open
}

pub fn Round.new(emblem: Plate, trial: Plate = Plate()) -> Round {
  claim identical(result, Round { emblem, trial, exposures: [], hints: [], is_open: false })

  Round { emblem, trial }
}

// Claims in other files can name the emblem by this, though their code can't.
pub spec fn Round.hidden_emblem(self) -> Plate { @emblem }

// What the page may ask of a round.

// Whether this round's emblem has just those holes.
pub fn Round.hides(self, plate: Plate) -> Bool {
  claim result == every cell: Cell { @emblem.holes.has(cell) == plate.holes.has(cell) }

  @emblem.is_same_as(plate)
}

pub fn Round.hole_count(self) -> Size { @emblem.holes.size }

// A hint costs as much as an exposure.
pub fn Round.cost(self) -> Int { @exposures.size + @hints.size }

// The emblem's light in that exposure, or none if it hasn't been taken. Once the gate is open,
// every picture is free.
pub fn Round.emblem_light(self, exposure: Exposure) -> Light? {
  claim (result is none) == (not @is_open and not @exposures.has(exposure))
  claim if result is some(light) { light == Light.through(@emblem, exposure.shutter) }

  if not @is_open and not @exposures.has(exposure) { return none }
  Light.through(@emblem, exposure.shutter)
}

pub fn Round.revealed_emblem(self) -> Plate? {
  claim (result is none) == not @is_open
  claim if result is some(shown) { identical(shown, @emblem) }

  if @is_open { @emblem } else { none }
}

pub fn Round.has_hint_left(self) -> Bool {
  claim result == not (@is_open or hint.all_are_named(@emblem, @hints))

  not @is_open and hint.any_is_left(@emblem, @hints)
}

// Whether the trial plate has enough holes and agrees with every picture so far, of which there's
// at least one. The player can see all of that for themselves.
pub fn Round.looks_right(self) -> Bool {
  spec agrees = every exposure in @exposures {
    Light.through(@trial, exposure.shutter) == Light.through(@emblem, exposure.shutter)
  }

  claim result == (@trial.holes.size == @emblem.holes.size and @exposures.size > 0 and agrees)

  @trial.holes.size == @hole_count()
    and not @exposures.is_empty()
    and @exposures.all(
      exposure => @emblem_light(exposure) == Light.through(@trial, exposure.shutter)
    )
}

// What the chart has read.

// An exposure that lights more of the emblem's holes than this reads nothing for the chart.
pub const most_readable_holes = 6

// Whether an exposure has shown that this shutter lights too many holes to read.
pub fn Round.is_crowded(self, shutter: Shutter) -> Bool {
  spec is_exposed = any exposure in @exposures { exposure.shutter == shutter }
  claim result == (not @is_open and is_exposed and in_window(@emblem, shutter).size > 6)

  not @is_open
    and @exposures.any(exposure => exposure.shutter == shutter)
    and light.lit_holes(@emblem, shutter).size > most_readable_holes
}

// Whether the player has paid to know how many lit pairs of the emblem have this spacing.
pub spec fn Round.has_paid_for(self, shutter: Shutter, spacing: Spacing) -> Bool {
  @is_open
    or (in_window(@emblem, shutter).size <= 6 and any exposure in @exposures {
      exposure.shutter == shutter and exposure.beam.reaches(spacing)
    })
}

// Whether the chart for this shutter has the emblem's count at this spacing.
pub fn Round.has_read(self, shutter: Shutter, spacing: Spacing) -> Bool {
  claim result == @has_paid_for(shutter, spacing)

  if @is_open { return true }
  @exposures.any(exposure => exposure.shutter == shutter and exposure.beam.reaches(spacing))
    and not @is_crowded(shutter)
}

// How many pairs of the emblem's lit holes have this spacing, or none if that hasn't been read.
pub fn Round.emblem_pairs(self, shutter: Shutter, spacing: Spacing) -> Int? {
  proved require spacing.is_real()
  claim (result is none) == not @has_paid_for(shutter, spacing)
  claim if result is some(pairs) { pairs == pairs_apart(in_window(@emblem, shutter), spacing) }

  if not @has_read(shutter, spacing) { return none }
  light.count_lit_pairs(@emblem, shutter, spacing)
}

// The plays, which are all that changes a round.

pub type Play = expose(Exposure) | take_hint(chosen: Spacing?) | set_trial(Plate) | try_gate

// Returns the verdict, if the play was a try.
pub fn Round.play(edit self, play: Play) -> ignorable Verdict? {
  claim @is_outcome_of(play, old self)

  match play {
    :expose(exposure) => @expose(exposure)
    :take_hint(chosen) => @take_hint(chosen)
    :set_trial(trial) => @set_trial(trial)
    :try_gate => return @try_gate()
  }

  none
}

// The play has had its effect, and no other. An open gate takes no more plays.
pub spec fn Round.is_outcome_of(self, play: Play, before: Round) -> Bool {
  if before.is_open { return identical(self, before) }
  match play {
    :expose(exposure) => @exposures.has(exposure)
      and @cost() == before.cost() + Int(not before.exposures.has(exposure))
      and identical(self, Round { ..before, exposures: @exposures })
    :take_hint(chosen) => @cost() == before.cost() + Int(before.has_hint_left())
      and hint.named_its_aim_unless_it_missed(before, chosen, self)
      and identical(self, Round { ..before, hints: @hints })
    :set_trial(trial) => identical(self, Round { ..before, trial })
    :try_gate => identical(self, Round { ..before, is_open: @is_open })
  }
}

// Takes a picture, unless it has been taken already or the gate is open.
fn Round.expose(edit self, exposure: Exposure) {
  spec is_new = not old @is_open and not old @exposures.has(exposure)
  claim if is_new {
    identical(self, Round { ..old self, exposures: old @exposures + [exposure] })
  }

  claim if not is_new { identical(self, old self) }
  claim @cost() == old @cost() + Int(is_new)

  if not @is_open and not @exposures.has(exposure) { @exposures.push(exposure) }
}

// `chosen` is the spacing that's chosen on the chart, which may aim the hint.
fn Round.take_hint(edit self, chosen: Spacing?) {
  claim match hint.choose(old self, @emblem, chosen) {
    some(named) => identical(self, Round { ..old self, hints: old @hints + [named] })
    none => identical(self, old self)
  }

  claim @hints.size == old @hints.size + Int(old @has_hint_left())
  claim @cost() == old @cost() + Int(old @has_hint_left())
  claim hint.named_its_aim_unless_it_missed(old self, chosen, self)

  if hint.choose(self, @emblem, chosen) is some(named) { @hints.push(named) }
}

// The plate that opened a gate stays in it.
fn Round.set_trial(edit self, trial: Plate) {
  claim identical(self, if old @is_open { old self } else { Round { ..old self, trial } })

  if not @is_open { @trial = trial }
}

// Trying costs nothing, and changes nothing unless the gate opens.
fn Round.try_gate(edit self) -> Verdict {
  claim @is_open == verdict.is_acceptable(@trial, @emblem, @exposures)
  claim @is_open == (result == :accepted)
  claim result == judge(@trial, @emblem, @exposures)
  claim identical(self, Round { ..old self, is_open: @is_open })

  found = judge(@trial, @emblem, @exposures)
  @is_open = found == :accepted
  found
}

// The order in which the emblem's holes were saved makes no difference to a try.
pub proof fn Round.is_judged_by(self, emblem: Plate) {
  require @hides(emblem)
  claim judge(@trial, @emblem, @exposures) == judge(@trial, emblem, @exposures)

  prove every exposure in @exposures {
    Light.through(@emblem, exposure.shutter) == Light.through(emblem, exposure.shutter)
  } by {
    twins.same_holes_cast_the_same_light(@emblem, emblem, exposure.shutter)
  }
}
