// The state of the game, and everything that the player can do to it.
import extra/undo { History }
import ./grid { Move }
import ./journey
import ./lantern
import ./light { Light }
import ./plate { Plate }
import ./round { Round }
import ./shutter { Shutter }
import ./spacing { Spacing }
import ./verdict { Exposure, Verdict }

// The round at the gate where the player is.
pub live current = journey.round_at(journey.here)

// The plate as it looks while a hole is being dragged. Nothing is kept until that's let go.
var dragged: Plate? = none

pub live trial = @dragged else @current.trial

pub live trial_light = Light.through(@trial, lantern.shutter)

// This is none until an exposure has been taken with the lantern's present settings.
pub live emblem_light = @current.emblem_light(lantern.settings)

var history = History<Plate>.new()
pub live can_undo = @history.can_undo() and not @current.is_open
pub live can_edit_holes = not @current.trial.holes.is_empty() and not @current.is_open

// The last try, which is only worth mentioning until something changes.
var last_try: (Round, Verdict)? = none

pub live last_verdict = if @last_try is some((tried, verdict)) and tried == @current {
  some(verdict)
} else {
  none
}

pub var is_celebrating = false

// The spacing that was chosen on the chart.
var choice: Spacing? = none

pub live chosen = if @choice is some(spacing) and lantern.shutter.fits(spacing) {
  some(spacing)
} else {
  none
}

// Every drag over the ice begins as a window of one cell, so only the window that it leaves counts.
task drop_choice {
  run while @choice != @chosen and not lantern.is_framing

  @choice = none
}

pub fn choose(spacing: Spacing) {
  // Every play is saved, so this can't cost anything or change the plate.
  claim never uses Storage.set

  @choice = if @choice == spacing { none } else { some(spacing) }
}

task arrive {
  restart on journey.here.id

  set_up_bench()
}

// The lantern is set as it was for the last exposure at this gate, and earlier edits, tries and
// choices go.
pub fn set_up_bench() {
  forget_edits()
  @last_try = none
  @choice = none
  @is_celebrating = false
  lantern.set(@current.exposures.last() else Exposure { beam: lantern.beam, shutter: Shutter {} })
}

// Undo mustn't carry a plate over to another gate, or over another tab's work.
pub fn forget_edits() { @history.clear() }

pub fn expose() { journey.make(:expose(lantern.settings)) }

pub fn take_hint() { journey.make(:take_hint(@chosen)) }

pub fn try_gate() {
  verdict = journey.make(:try_gate) else panic("a try has a verdict")
  @last_try = (@current, verdict)
  @is_celebrating = verdict == :accepted
  if verdict is :misplaced(at) | :contradicted(at) { lantern.set(@current.exposures[at]) }
}

pub fn stop_celebrating() { @is_celebrating = false }

pub fn preview(plate: Plate?) { @dragged = plate }

pub fn set_trial(plate: Plate) {
  if @current.is_open or plate.is_same_as(@current.trial) { return }
  @history.record(@current.trial)
  journey.make(:set_trial(plate))
}

pub fn undo() {
  var plate = copy @current.trial
  if @history.undo(edit plate) { journey.make(:set_trial(plate)) }
}

pub fn clear() { set_trial(Plate()) }

pub fn move_all(move: Move) { set_trial(@current.trial.moved(move) else return) }
