// The far wall, with the emblem's light and the trial plate's light side by side.
import ./game
import ./lantern
import ./light { Light }
import ./likeness { Likeness }
import ./marks { StripeLines }
import ./picture { Picture }
import ./ruler { Ruler }
import ./steady { SteadyCount, SteadyLikeness }
import ./verdict { Exposure }

const picture_size = 420
const unexposed_advice = "Your own light is free to look at. The emblem’s costs one exposure."

var shows_ruler = true

// Why a wall is dark.
table Notice | reason: Str              | advice: Str {
  unexposed  | "The wall is dark."      | "Press Expose to see what this beam and shutter cast."
  blank      | "Your plate is blank."   | "Punch a hole to let the beam through."
  covered    | "No light gets through." | "The shutter covers all of your holes."
}

// This wall is dark only until it's been exposed. A picture that lights no holes has still been
// paid for, so it's shown like any other, with its ruler and no notice.
pub view EmblemWall() {
  <Wall
    class="emblem-wall"
    aria-label="The emblem's wall"
    heading="The emblem’s light"
    picture_label="The emblem's light"
    light={game.emblem_light}
    exposure={lantern.settings}
    notice={if game.emblem_light is none { some(Notice.unexposed) } else { none }}
  />
}

// This wall always has a picture, and is dark whenever that lights no holes.
pub view TrialWall() {
  live notice: Notice? = if game.trial.holes.is_empty() {
    :blank
  } else if game.trial_light.holes == 0 {
    :covered
  } else {
    none
  }

  <Wall
    class="trial-wall"
    aria-label="Your wall"
    heading="Your light"
    picture_label="Your plate's light"
    light={game.trial_light}
    notice={@notice}
  />
}

// A dark wall has a notice in place of its ruler. If the picture is of an `exposure`, each new one
// gets a new canvas, which the style sheet makes develop like film.
view Wall(
  heading: Str,
  picture_label: Str,
  light: Light?,
  exposure: Exposure? = none,
  notice: Notice?,
  ...section,
) {
  <section class="panel wall" ...>
    <h3>{heading} <LightMeter light={light}/></h3>
    <div class="screen" class.lit={notice is none}>
      if light is some(cast) {
        <Picture
          key={exposure}
          light={cast}
          beam={lantern.beam}
          size={picture_size}
          label={picture_label}
        />
        if cast.holes > 0 { <StripeLines/> }
      }
      if notice is some(dark) {
        <p class="unlit">{dark.reason}<small>{dark.advice}</small></p>
      } else if @shows_ruler {
        <Ruler beam={lantern.beam}/>
      }
    </div>
  </section>
}

pub view Comparison() {
  live likeness = game.emblem_light.map(light => Likeness.of(light, game.trial_light))

  <div class="comparison" class.exact={@likeness?.is_exact else false}>
    <div class="gauge"><div style.width="{@likeness?.percent() else 0}%"></div></div>
    <SteadyLikeness likeness={@likeness} otherwise={unexposed_advice}/>
    <label><input type="checkbox" role="switch" checked={edit @shows_ruler}/>"Ruler"</label>
  </div>
}

// Each hole lets the same amount of light through, so the total gives their number.
view LightMeter(light: Light?) {
  <SteadyCount
    class="light-meter"
    holes={light?.holes}
    words={holes => "{holes.with_noun("hole", "holes")} lit"}
  />
}
