// Where a player makes an emblem of their own, to admire or to send to a friend.
import browser
import icons { Icon }
import storage
import extra/undo { History }
import widgets/dialog
import ./film
import ./light { Light }
import ./picture
import ./plate { Plate }
import ./plate_editor { PlateEditor }
import ./seal
import ./shutter { Shutter }

const picture_size = 340

const first_emblem = Plate.drawn(". ..o.o .o...o . .o...o ..o.o")

// These are out here so that closing the dialog loses nothing. Undo mustn't erase another tab's
// work.
var history = History<Plate>.new()
live saved = storage.slot("forge", first_emblem, area: :unsent, on.outside_change: @history.clear())
live emblem = @saved.value

pub fn save(plate: Plate) { @saved.set(plate) }

fn set_emblem(plate: Plate) {
  if plate.is_same_as(@emblem) { return }
  @history.record(@emblem)
  save(plate)
}

fn undo_edit() {
  var plate = copy @emblem
  if @history.undo(edit plate) { save(plate) }
}

pub view Forge(on.close) {
  var dragged: Plate? = none
  var canvas: HTMLCanvasElement? = none
  live light = Light.through(@dragged else @emblem, Shutter {})

  task paint {
    restart on @canvas, @light

    picture.show(@canvas else return, film.develop_moonlight(@light, picture_size))
  }

  <dialog.Dialog class="forge" aria-label="Forge an emblem" on.close={on.close()}>
    <h2>"Forge an emblem"</h2>
    <p class="muted">
      "Punch any pattern and see it in moonlight. Then seal it in a gate for a friend to open."
    </p>
    <div class="anvil">
      <PlateEditor
        id="forged"
        label="Your emblem"
        plate={@emblem}
        on.preview={@dragged = value}
        on.change={set_emblem(value)}
      />
      <canvas
        class="picture"
        width={picture_size}
        height={picture_size}
        role="img"
        aria-label="Your emblem in moonlight"
        on.mount={@canvas = element}
      ></canvas>
    </div>
    if @emblem.holes.size >= seal.fewest_holes {
      <Invitation key={@emblem} word={seal.write(@emblem)}/>
    } else {
      <p class="invitation muted">"An emblem needs at least two holes."</p>
    }
    <footer>
      <button class="ghost" on.click={set_emblem(Plate())}>
        <Icon name={icons.eraser}/>"Start afresh"
      </button>
      <button class="ghost" disabled={not @history.can_undo()} on.click={undo_edit()}>
        <Icon name={icons.undo_2}/>"Undo"
      </button>
      <button class="ghost" on.click={on.close()}>"Close"</button>
    </footer>
  </dialog.Dialog>
}

view Invitation(word: Str) {
  var link = "{window.location.origin}{window.location.pathname}?gate={word}"
  var was_copied: Bool? = none

  <div class="invitation">
    <input readonly aria-label="Link to your gate" value={@link}/>
    <button
      class="primary"
      aria-live="polite"
      on.click={@was_copied = await Clipboard.write(@link)}
    >
      match @was_copied {
        none => "Copy the link"
        some(true) => "Copied"
        some(false) => "Copy it by hand"
      }
    </button>
  </div>
}
