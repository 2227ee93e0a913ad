// The state of the game, and everything that the player can do to it.
import ./grid { Cell }
import ./grip { Grip }
import ./lantern
import ./light { Light }
import ./plate { Plate }
import ./round { Round }

pub var current = Round(Plate.drawn(". . . ..o..o"), trial: Plate.drawn(". . ..o . ...o"))

// The hole that's being pressed or dragged. Nothing is kept until it's let go.
pub var held: Grip? = none

pub live trial = @held?.while_held() else @current.trial

pub live trial_light = Light.through(@trial, lantern.shutter)

// This is none until an exposure has been taken with the lantern's present settings.
pub live emblem_light = @current.emblem_light(lantern.settings)

pub fn expose() { @current.expose(lantern.settings) }

fn set_trial(plate: Plate) {
  @held = none
  @current.set_trial(plate)
}

pub fn toggle(cell: Cell) {
  var plate = copy @current.trial
  plate.toggle(cell)
  set_trial(plate)
}

pub fn press(cell: Cell) { @held = Grip(@current.trial, cell) }

pub fn drag_to(cell: Cell) {
  if edit @held is some(held) { held.drag_to(cell) }
}

pub fn release() {
  if @held is some(held) { set_trial(held.when_released()) }
}

pub fn cancel_press() { @held = none }
