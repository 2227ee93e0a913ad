// The player's work on every gate, as it's saved.
import json { Json }
import random
import ./gate { Gate, citadel }
import ./grid
import ./hint
import ./plate { Plate }
import ./round { Play, Round }
import ./seal
import ./verdict { Verdict }

pub type Progress {
  rounds: Map<Text, Round> = Map(),
  // Whether a round had to be left out when this was read.
  pub readonly was_damaged: Bool = false,
}

pub Progress is Json {
  is_saved = true
  skip was_damaged
}

pub fn Progress.new() -> Progress {
  claim every gate: Gate { identical(result.round_at(gate), gate.new_round()) }

  Progress {}
}

data UncheckedSave is Json { rounds: Map<Text, json.RawJson> = Map() }

// If the save is damaged, each round is read by itself, so that a bad one costs only its own gate.
// Returns none if the rounds can't even be told apart.
pub fn read(text: Str) -> Progress? {
  if json.try_decode<Progress>(text) is some(whole) { return whole }
  var rounds = Map<Text, Round>()
  for id, saved in (try json.try_decode<UncheckedSave>(text)).rounds {
    rounds[id] = json.try_decode<Round>(saved.text()) else continue
  }

  Progress { rounds, was_damaged: true }
}

// A saved round carries its own emblem, and a save can be edited or outlive a change to a gate. So
// a round counts only at a gate that has that emblem.
pub fn Progress.round_at(self, gate: Gate) -> Round {
  claim result.hides(gate.hidden_emblem())
  claim every named in result.hints { hint.occurs(named, gate.hidden_emblem()) }
  claim if @rounds.get(gate.id) is some(saved) and saved.hides(gate.hidden_emblem()) {
    identical(result, saved)
  } else {
    identical(result, gate.new_round())
  }

  if @rounds.get(gate.id) is some(saved) and gate.owns(saved) { saved } else { gate.new_round() }
}

// Returns the verdict, if the play was a try.
pub fn Progress.play(edit self, gate: Gate, play: Play) -> Verdict? {
  spec before = old @round_at(gate)
  claim @round_at(gate).follows(before) and @round_at(gate).is_outcome_of(play, before)
  claim every other: Gate {
    other.id == gate.id or identical(@round_at(other), old @round_at(other))
  }

  // A try is judged against this gate's own emblem, by every picture that was taken here.
  claim (result is none) == (play != :try_gate)
  claim if result is some(found) {
    found == verdict.judge(before.trial, gate.hidden_emblem(), before.exposures)
  }

  claim if result is some(found) {
    (found == :accepted) == @round_at(gate).is_open
      and @round_at(gate).is_open
        == verdict.is_acceptable(before.trial, gate.hidden_emblem(), before.exposures)
  }

  var round = @round_at(gate)
  proof round.is_judged_by(gate.hidden_emblem())
  found = round.play(play)
  @rounds[gate.id] = round
  found
}

// The next gate inward that's still shut, or else the first that was skipped. A wild gate is
// outside the citadel, so from there it's the first that's shut.
pub fn Progress.next_gate(self, here: Gate) -> Gate? {
  // The player is never sent to an open gate, or told that they've finished while one is shut.
  claim (result is none) == every gate in citadel { @round_at(gate).is_open }
  claim if result is some(next) { citadel.has(next) and not @round_at(next).is_open }

  claim if here.is_wild() { result == @first_shut(citadel) }
  claim every at, gate in citadel {
    if gate == here {
      result == (@first_shut(citadel[at + 1..]) else @first_shut(citadel))
    }
  }

  proof gate.no_two_gates_share_an_id()
  passed = citadel.find(here).map(at => at + 1) else 0

  // No gate is in the citadel twice, so the one that was found is the only one.
  prove every at, gate in citadel {
    if gate == here { passed == at + 1 }
  }

  @first_shut(citadel[passed..]) else @first_shut(citadel)
}

pub fn Progress.first_shut(self, gates: [Gate]) -> Gate? {
  claim (result is none) == every gate in gates { @round_at(gate).is_open }
  claim if result is some(gate) { gates.has(gate) and not @round_at(gate).is_open }
  claim every at, gate in gates {
    if not @round_at(gate).is_open and every outer in gates[..at] { @round_at(outer).is_open } {
      result == gate
    }
  }

  gates.first_where(gate => not @round_at(gate).is_open)
}

const draws_per_size = 100

// A shut gate with that many holes in random places. Some sizes have few emblems, and 49 holes has
// only one. So if the draws find only open gates, it goes on toward half full, which has the most.
pub fn Progress.find_wild_gate(self, holes: Size, seed: Int) -> Gate {
  require seal.fewest_holes <= holes <= grid.cells.size

  // The player is never sent to a gate that already shows its answer.
  claim not @round_at(result).is_open

  var rng = random.new(seed)
  var count = holes
  loop {
    for _ in 0..draws_per_size {
      word = seal.write(Plate(rng.sample(grid.cells, count)))
      drawn = Gate.named(word) else panic("a seal reads back")
      if not @round_at(drawn).is_open { return drawn }
    }

    count += if 2 * count > grid.cells.size { -1 } else { 1 }
  }
}
