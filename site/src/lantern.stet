// The beam's color and the shutter's blades. Both plates are always lit with these same settings.
import browser
import widgets/range_slider { Range, Slider }
import ./beam { Beam }
import ./grid { side }
import ./shutter { Shutter }
import ./verdict { Exposure }

pub var beam = Beam.jade

// The uncovered columns and rows, counted from 1 because a screen reader reads these out.
var columns = Range { low: 1, high: side }
var rows = Range { low: 1, high: side }

pub live shutter = Shutter {
  left: @columns.low - 1,
  right: @columns.high - 1,
  top: @rows.low - 1,
  bottom: @rows.high - 1,
}

pub live settings = Exposure { beam: @beam, shutter: @shutter }

// While a drag over the ice is framing a window, the shutter hasn't settled.
pub var is_framing = false

pub fn set_framing(is_on: Bool) { @is_framing = is_on }

pub fn set_beam(choice: Beam) { @beam = choice }

pub fn set_shutter(window: Shutter) {
  @columns = Range { low: window.left + 1, high: window.right + 1 }
  @rows = Range { low: window.top + 1, high: window.bottom + 1 }
}

pub fn set(exposure: Exposure) {
  @beam = exposure.beam
  set_shutter(exposure.shutter)
}

pub view BeamChoice() {
  <div class="beams" role="group" aria-label="Beam color">
    for choice in Beam.all {
      <button
        class="plain"
        style.--gem={choice.css_color}
        aria-pressed={choice == @beam}
        on.click={@beam = choice}
      >
        {choice.label}
      </button>
    }
  </div>
}

pub view BladeSliders() {
  <Slider
    class="blade-slider across"
    aria-label="Uncovered columns"
    low_label="Left blade"
    high_label="Right blade"
    min={1}
    max={side}
    value={edit @columns}
    on.pointerdown={focus_touched(event)}
  />
  <Slider
    class="blade-slider down"
    aria-label="Uncovered rows"
    low_label="Top blade"
    high_label="Bottom blade"
    min={1}
    max={side}
    value={edit @rows}
    on.pointerdown={focus_touched(event)}
  />
}

// Only the thumb that has the focus can go all the way to the other one. A mouse gives it that,
// but a finger or a pen doesn't.
fn focus_touched(event: PointerEvent) {
  thumb = browser.event_of(event.handle)?.target?.as<HTMLInputElement>() else return
  thumb.focus(focus_visible: false, prevent_scroll: true)
}

// Lies over a plate, and covers what the shutter does.
pub view Blades() {
  <div class="blades">
    <div class="blade left" style.width="{percent(@shutter.left)}%"></div>
    <div class="blade right" style.width="{percent(side - 1 - @shutter.right)}%"></div>
    <div class="blade top" style.height="{percent(@shutter.top)}%"></div>
    <div class="blade bottom" style.height="{percent(side - 1 - @shutter.bottom)}%"></div>
  </div>
}

fn percent(cells: Int) -> F64 { 100.0 * F64(cells) / F64(side) }
