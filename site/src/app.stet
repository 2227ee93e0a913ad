import widgets/dialog
import widgets/toasts
import widgets/tooltips
import ./album { Album }
import ./brief { Brief }
import ./chart_panel { ChartPanel }
import ./forge
import ./game
import ./gate_panel { GatePanel }
import ./hint_panel { HintPanel }
import ./journey
import ./keys
import ./lantern
import ./plate_panel { PlatePanel }
import ./skyline { Skyline }
import ./victory { Victory }
import ./walls { Comparison, EmblemWall, TrialWall }

// Nobody's progress is erased without their say.
claim before journey.start_over() { dialog.confirm returned true }

// Apart from that, only a play changes the saved progress. `forge.save` proves that it doesn't.
claim never uses Storage.set except [journey.make, journey.start_over, forge.save]

// The page can't shrink during a press. If it got shorter while scrolled to its foot, or a new
// scroll bar narrowed it, whatever was pressed would slide away.
var pressed_size: (F64, F64)? = none

action keep_size(event: PointerEvent) {
  restart if running

  @pressed_size = (event.width, event.height)
  await Window.wait_for(["pointerup", "pointercancel"])
  @pressed_size = none
}

view Page() {
  <div
    class="dark page"
    style.--beam={lantern.beam.css_color}
    style.min-width="{@pressed_size?.0 else 0.0}px"
    style.--pressed-height="{@pressed_size?.1 else 0.0}px"
    on.keydown={keys.press(event)}
    on.pointerdown={if event.button == 0 { keep_size(event) }}
  >
    <Skyline/>
    <main>
      <Brief/>
      <div class="bench">
        <GatePanel/>
        <EmblemWall/>
        <TrialWall/>
        <Comparison/>
        <PlatePanel/>
        <ChartPanel/>
      </div>
      <div class="notebook"><Album/><HintPanel/></div>
    </main>
    if game.is_celebrating and game.current.revealed_emblem() is some(emblem) {
      <Victory round={game.current} emblem={emblem}/>
    }
    <dialog.ConfirmDialog/>
    <toasts.ToastList/>
    <tooltips.Tooltips/>
  </div>
}
