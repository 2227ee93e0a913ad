// The buttons under the title, and the dialogs that they open.
import icons { Icon }
import widgets/dialog
import ./forge { Forge }
import ./guide { Guide }
import ./journey

type Overlay = guide | wilds | forge

table Weather | label: Str | holes: Size {
  frost       | "Frost"    | 4
  flurry      | "Flurry"   | 6
  squall      | "Squall"   | 8
  blizzard    | "Blizzard" | 11
}

var overlay: Overlay? = none

pub view Toolbar() {
  <div class="toolbar">
    <button on.click={@overlay = :guide}><Icon name={icons.book_open}/>"How to play"</button>
    <button on.click={@overlay = :wilds}><Icon name={icons.dices}/>"Wild gate"</button>
    <button on.click={@overlay = :forge}><Icon name={icons.hammer}/>"Forge your own"</button>
  </div>
  match @overlay {
    some(:guide) => <Guide on.close={@overlay = none}/>
    some(:wilds) => <Wilds/>
    some(:forge) => <Forge on.close={@overlay = none}/>
    none => {}
  }
}

view Wilds() {
  fn set_out(holes: Size) {
    @overlay = none
    journey.go_to_wild_gate(holes)
  }

  <dialog.Dialog aria-label="Wild gates" on.close={@overlay = none}>
    <h2>"Find a wild gate"</h2>
    <p class="muted">"Beyond the citadel, the weather punches emblems at random."</p>
    <div class="weathers">
      for weather in Weather.all {
        <button on.click={set_out(weather.holes)}>
          "{weather.label} " <small>"{weather.holes} holes"</small>
        </button>
      }
    </div>
    <footer><button class="ghost" on.click={@overlay = none}>"Close"</button></footer>
  </dialog.Dialog>
}
