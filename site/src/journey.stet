// Which gate the player is at, and their work on every gate, which is kept in the browser.
import json { Json }
import random
import router
import storage
import widgets/toasts
import ./game
import ./gate { Gate, citadel }
import ./grid
import ./plate { Plate }
import ./round { Round }
import ./seal

data Progress { rounds: Map<Text, Round> = Map() }
Progress is Json

live progress = storage.slot("progress", Progress {}, on.outside_change: game.forget_edits())

// An address that names no gate shows the first one that was still shut when the page opened.
var home = shut_gates().first() else citadel[0]

live asked_for = router.query("gate")
pub live here = Gate.named(@asked_for else "") else @home
pub live current = round_at(@here)

task report_broken_link {
  restart on @asked_for

  if @asked_for is some(id) and id != @here.id {
    toasts.show("That link leads to no gate. It may have been cut short.", kind: :warning)
  }
}

pub fn go_to_wild_gate(holes: Size) {
  var rng = random.new(Random.below(1_000_000_000))
  router.push("?gate={seal.write(Plate(rng.sample(grid.cells, holes)))}")
}

pub fn start_over() {
  @progress.set(Progress {})
  game.forget_edits()
  router.push("?gate={citadel[0].id}")
}

pub fn round_at(gate: Gate) -> Round { @progress.value.rounds.get(gate.id) else gate.new_round() }

fn shut_gates() -> List<Gate> { citadel.filter(gate => not round_at(gate).is_open) }

// The next gate inward that's still shut, or else the first that was skipped.
pub live next_gate = shut_gates().first_where(gate => gate.id > @here.id) else shut_gates().first()

// Makes a change to the round at this gate, and saves it.
pub fn change<R: Owned>(make_change: pure fn(edit Round) -> R) -> R {
  gate = @here
  @progress.change(it => make_change(edit it.rounds.get_or_insert(gate.id, gate.new_round())))
}
