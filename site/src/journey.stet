// Which gate the player is at, and their work on every gate, which is kept in the browser.
import router
import storage
import widgets/toasts
import ./game
import ./gate { Gate, citadel }
import ./progress as saves { Progress }
import ./round { Play, Round }
import ./verdict { Verdict }

pub const storage_key = "progress"

live progress = storage.slot(
  storage_key,
  Progress(),
  from_text: saves.read,
  on.outside_change: game.forget_edits(),
)

// An address that names no gate shows the first one that was still shut when the page opened.
var home = @progress.value.first_shut(citadel) else citadel[0]

live asked_for = router.query("gate")
pub live here = Gate.named(@asked_for else "") else @home

task report_broken_link {
  restart on @asked_for

  if @asked_for is some(id) and id != @here.id {
    toasts.show("That link leads to no gate. It may have been cut short.", kind: :warning)
  }
}

task report_damage {
  run while @progress.is_unreadable or @progress.value.was_damaged

  toasts.show(
    "Your saved game was damaged. Any gate that couldn’t be read has started afresh.",
    kind: :warning,
    duration: 0s,
  )
}

pub fn go_to_wild_gate(holes: Size) {
  found = @progress.value.find_wild_gate(holes, Random.below(1_000_000_000))
  router.push("?gate={found.id}")
}

pub fn start_over() {
  @progress.set(Progress())
  game.set_up_bench()
  router.push("?gate={citadel[0].id}")
}

pub fn round_at(gate: Gate) -> Round { @progress.value.round_at(gate) }

pub live next_gate = @progress.value.next_gate(@here)

// Makes a play at this gate, and saves it. Returns the verdict, if it was a try.
pub fn make(play: Play) -> ignorable Verdict? {
  gate = @here
  @progress.change(it => it.play(gate, play))
}
