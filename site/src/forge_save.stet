// The forge's emblem, which is kept in the browser.
import json
import storage
import widgets/toasts
import ./forge_edits
import ./journey
import ./plate { Plate }

const first_emblem = Plate.drawn(". ..o.o .o...o . .o...o ..o.o")

const storage_key = "forge"

// This only brings news from storage: the emblem that the page starts with, and another tab's. It's
// behind whenever a save has failed, so trust `emblem`.
live slot = storage.slot(storage_key, first_emblem, area: :unsent, on.outside_change: catch_up())

pub var emblem = @slot.value
var is_unsaved = false

// The slot hears this tab's saves as well as another's, whose work Undo mustn't erase.
fn catch_up() {
  if @slot.value == @emblem { return }
  @emblem = @slot.value
  forge_edits.forget()
}

// The page's claim on who may save lets this off, so it has to prove that it leaves the gates
// alone. A proof can't see which key a slot writes, so the slot only reads.
pub fn save(plate: Plate) {
  claim before Storage.set(_, key, _) { key != journey.storage_key }
  claim never uses Storage.set except [Storage.set]

  if @slot.is_unreadable {
    _ = Storage.set(:unsent, "{storage_key}.unread", Storage.get(:unsent, storage_key))
  }

  @emblem = plate
  @is_unsaved = not Storage.set(:unsent, storage_key, json.encode(plate))
}

task report_failure {
  run while @is_unsaved

  toasts.show("Your emblem couldn’t be saved on this device.", kind: :warning)
}
