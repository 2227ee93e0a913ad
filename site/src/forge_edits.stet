// Changing the forge's emblem, and taking a change back. Closing the forge's dialog forgets none.
import extra/undo { History }
import ./forge_save
import ./plate { Plate }

var history = History<Plate>.new()
pub live can_undo = @history.can_undo()

pub fn set_emblem(plate: Plate) {
  if plate.is_same_as(forge_save.emblem) { return }
  @history.record(forge_save.emblem)
  forge_save.save(plate)
}

pub fn undo() {
  var plate = copy forge_save.emblem
  if @history.undo(edit plate) { forge_save.save(plate) }
}

pub fn forget() { @history.clear() }
