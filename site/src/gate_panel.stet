// The gate's side of the bench, where an exposure is set up and taken.
import browser
import icons { Icon }
import ./beam_choice { BeamChoice }
import ./blades { BladeSliders, Blades }
import ./coordinates { Coordinates }
import ./easel { keep_painted }
import ./figure { Figure }
import ./frost
import ./game
import ./grid { Cell }
import ./lantern
import ./plate_editor { cell_under }
import ./shutter { Shutter }

pub view GatePanel() {
  <section class="panel gate-panel" aria-label="The gate">
    <h3>"The gate"</h3>
    <BeamChoice/>
    <div class="mount">
      <GateFace/>
      if game.current.revealed_emblem() is some(emblem) {
        <Figure plate={emblem} label="The emblem"/>
      }
      <Blades/>
      <Coordinates/>
      <BladeSliders/>
    </div>
    <p class="shutter-state">
      if lantern.shutter.is_open() {
        "Drag over the ice to close the shutter."
      } else {
        <span>"Uncovered: {lantern.shutter.name()}"</span>
        <button class="link" on.click={lantern.set_shutter(Shutter {})}>"Open the shutter"</button>
      }
    </p>
    <button class="expose" disabled={game.emblem_light is not none} on.click={game.expose()}>
      <Icon name={icons.aperture}/>
      if game.emblem_light is none { "Expose" } else { "On the wall" }
    </button>
  </section>
}

// A drag that's framing the shutter's window.
data Framing { pointer: Int, corner: Cell, before: Shutter }

view GateFace() {
  var framing: Framing? = none

  fn begin(event: PointerEvent) {
    if event.button != 0 or (@framing is some(other) and other.pointer != event.id) { return }
    @framing = Framing { pointer: event.id, corner: cell_under(event), before: lantern.shutter }
    lantern.set_framing(true)
    follow(event)
  }

  fn follow(event: PointerEvent) {
    if @framing is some(framing) and framing.pointer == event.id {
      lantern.set_shutter(Shutter.between(framing.corner, cell_under(event)))
    }
  }

  fn end(event: PointerEvent, is_canceled: Bool) {
    if @framing is some(framing) and framing.pointer == event.id {
      if is_canceled { lantern.set_shutter(framing.before) }
      @framing = none
      lantern.set_framing(false)
    }
  }

  <canvas
    class="gate-face"
    width="560"
    height="560"
    role="img"
    aria-label="The ice that hides the emblem"
    on.mount={await keep_painted(element, frost.paint)}
    on.pointerdown={begin(event)}
    on.pointermove={follow(event)}
    on.pointerup={end(event, false)}
    on.pointercancel={end(event, true)}
  ></canvas>
}
