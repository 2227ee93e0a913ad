// The shutter's four blades, and the sliders that move them.
import browser
import widgets/range_slider { Range, Slider }
import ./grid { Line, side }
import ./lantern
import ./shutter { Shutter }

// Lies over a plate, and covers what the shutter does.
pub view Blades() {
  <div class="blades">
    <div class="blade left" style.width="{percent(lantern.shutter.left)}%"></div>
    <div class="blade right" style.width="{percent(side - 1 - lantern.shutter.right)}%"></div>
    <div class="blade top" style.height="{percent(lantern.shutter.top)}%"></div>
    <div class="blade bottom" style.height="{percent(side - 1 - lantern.shutter.bottom)}%"></div>
  </div>
}

fn percent(cells: Int) -> F64 { 100.0 * F64(cells) / F64(side) }

pub view BladeSliders() {
  <BladeSlider
    class="across"
    aria-label="Uncovered columns"
    low_label="Left blade"
    high_label="Right blade"
    lines={(lantern.shutter.left, lantern.shutter.right)}
    on.slide={lantern.set_shutter(Shutter { ..lantern.shutter, left: value.0, right: value.1 })}
  />
  <BladeSlider
    class="down"
    aria-label="Uncovered rows"
    low_label="Top blade"
    high_label="Bottom blade"
    lines={(lantern.shutter.top, lantern.shutter.bottom)}
    on.slide={lantern.set_shutter(Shutter { ..lantern.shutter, top: value.0, bottom: value.1 })}
  />
}

// `lines` are the first and the last that two opposite blades leave uncovered.
view BladeSlider(
  low_label: Str,
  high_label: Str,
  lines: (Line, Line),
  on.slide: (Line, Line),
  ...Slider,
) {
  // The widget has to edit a var, and can't be tied to the lantern's, which is in another file. So
  // this one follows the lantern, and each slide is passed on at once.
  var thumbs = thumbs_at(lines)

  task follow {
    restart on lines

    @thumbs = thumbs_at(lines)
  }

  <Slider
    class="blade-slider"
    low_label={low_label}
    high_label={high_label}
    min={1}
    max={side}
    value={edit @thumbs}
    on.input={on.slide((@thumbs.low - 1, @thumbs.high - 1))}
    on.pointerdown={focus_touched(event)}
    ...
  />
}

// Thumbs count from 1, because a screen reader reads them out.
fn thumbs_at(lines: (Line, Line)) -> Range { Range { low: lines.0 + 1, high: lines.1 + 1 } }

// Only the thumb that has the focus can go all the way to the other one. A mouse gives it that,
// but a finger or a pen doesn't.
fn focus_touched(event: PointerEvent) {
  thumb = browser.event_of(event.handle)?.target?.as<HTMLInputElement>() else return
  thumb.focus(focus_visible: false, prevent_scroll: true)
}
