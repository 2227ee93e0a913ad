// Where a player makes an emblem of their own, to admire or to send to a friend.
import icons { Icon }
import widgets/dialog
import ./forge_edits
import ./forge_save
import ./invitation { Invitation }
import ./picture { Moonlight }
import ./plate { Plate }
import ./plate_editor { PlateEditor }

const picture_size = 340

pub view Forge(on.close) {
  var dragged: Plate? = none

  <dialog.Dialog class="forge" aria-label="Forge an emblem" on.close={on.close()}>
    <h2>"Forge an emblem"</h2>
    <p class="muted">
      "Punch any pattern and see it in moonlight. Then seal it in a gate for a friend to open."
    </p>
    <div class="anvil">
      <PlateEditor
        id="forged"
        label="Your emblem"
        plate={forge_save.emblem}
        on.preview={@dragged = value}
        on.change={forge_edits.set_emblem(value)}
      />
      <Moonlight
        plate={@dragged else forge_save.emblem}
        size={picture_size}
        label="Your emblem in moonlight"
      />
    </div>
    <Invitation emblem={forge_save.emblem}/>
    <footer>
      <button class="ghost" on.click={forge_edits.set_emblem(Plate())}>
        <Icon name={icons.eraser}/>"Start afresh"
      </button>
      <button class="ghost" disabled={not forge_edits.can_undo} on.click={forge_edits.undo()}>
        <Icon name={icons.undo_2}/>"Undo"
      </button>
      <button class="ghost" on.click={on.close()}>"Close"</button>
    </footer>
  </dialog.Dialog>
}
