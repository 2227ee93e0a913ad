// Where a player makes an emblem of their own, to admire or to send to a friend.
import browser
import icons { Icon }
import json
import storage
import extra/undo { History }
import widgets/dialog
import widgets/toasts
import ./journey
import ./picture { Moonlight }
import ./plate { Plate }
import ./plate_editor { PlateEditor }
import ./seal

const picture_size = 340

const first_emblem = Plate.drawn(". ..o.o .o...o . .o...o ..o.o")

const storage_key = "forge"

// These are out here so that closing the dialog loses nothing.
var history = History<Plate>.new()
live saved = storage.slot(storage_key, first_emblem, area: :unsent, on.outside_change: catch_up())
var emblem = @saved.value
var is_unsaved = false

// The slot hears this tab's saves as well as another's, whose work Undo mustn't erase.
fn catch_up() {
  if @saved.value == @emblem { return }
  @emblem = @saved.value
  @history.clear()
}

// The page's claim on who may save lets this off, so it has to prove that it leaves the gates
// alone. A proof can't see which key a slot writes, so the slot only reads.
pub fn save(plate: Plate) {
  claim before Storage.set(_, key, _) { key != journey.storage_key }
  claim never uses Storage.set except [Storage.set]

  if @saved.is_unreadable {
    _ = Storage.set(:unsent, "{storage_key}.unread", Storage.get(:unsent, storage_key))
  }

  @emblem = plate
  @is_unsaved = not Storage.set(:unsent, storage_key, json.encode(plate))
}

task report_failure {
  run while @is_unsaved

  toasts.show("Your emblem couldn’t be saved on this device.", kind: :warning)
}

fn set_emblem(plate: Plate) {
  if plate.is_same_as(@emblem) { return }
  @history.record(@emblem)
  save(plate)
}

fn undo_edit() {
  var plate = copy @emblem
  if @history.undo(edit plate) { save(plate) }
}

pub view Forge(on.close) {
  var dragged: Plate? = none

  <dialog.Dialog class="forge" aria-label="Forge an emblem" on.close={on.close()}>
    <h2>"Forge an emblem"</h2>
    <p class="muted">
      "Punch any pattern and see it in moonlight. Then seal it in a gate for a friend to open."
    </p>
    <div class="anvil">
      <PlateEditor
        id="forged"
        label="Your emblem"
        plate={@emblem}
        on.preview={@dragged = value}
        on.change={set_emblem(value)}
      />
      <Moonlight
        plate={@dragged else @emblem}
        size={picture_size}
        label="Your emblem in moonlight"
      />
    </div>
    if @emblem.holes.size >= seal.fewest_holes {
      <Invitation key={@emblem} word={seal.write(@emblem)}/>
    } else {
      <p class="invitation muted">"An emblem needs at least two holes."</p>
    }
    <footer>
      <button class="ghost" on.click={set_emblem(Plate())}>
        <Icon name={icons.eraser}/>"Start afresh"
      </button>
      <button class="ghost" disabled={not @history.can_undo()} on.click={undo_edit()}>
        <Icon name={icons.undo_2}/>"Undo"
      </button>
      <button class="ghost" on.click={on.close()}>"Close"</button>
    </footer>
  </dialog.Dialog>
}

view Invitation(word: Str) {
  var link = "{window.location.origin}{window.location.pathname}?gate={word}"
  var was_copied: Bool? = none

  <div class="invitation">
    <input readonly aria-label="Link to your gate" value={@link}/>
    <button
      class="primary"
      aria-live="polite"
      on.click={@was_copied = await Clipboard.write(@link)}
    >
      match @was_copied {
        none => "Copy the link"
        some(true) => "Copied"
        some(false) => "Copy it by hand"
      }
    </button>
  </div>
}
