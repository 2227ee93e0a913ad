// The far wall, with the emblem's light and the trial plate's light side by side.
import ./game
import ./lantern
import ./light { Light }
import ./likeness { Likeness }
import ./marks { StripeLines }
import ./picture { Picture }
import ./ruler { Ruler }
import ./steady { SteadyCount, SteadyLikeness }

const picture_size = 420
const unexposed_advice = "Your own light is free to look at. The emblem’s costs one exposure."

var shows_ruler = true

pub view EmblemWall() {
  <section class="panel wall emblem-wall" aria-label="The emblem's wall">
    <h3>"The emblem’s light" <LightMeter light={game.emblem_light}/></h3>
    <div class="screen" class.lit={game.emblem_light is not none}>
      if game.emblem_light is some(light) {
        <Picture
          key={lantern.settings}
          light={light}
          beam={lantern.beam}
          size={picture_size}
          label="The emblem's light"
        />
        <StripeLines light={light}/>
        if @shows_ruler { <Ruler beam={lantern.beam}/> }
      } else {
        <p class="unlit">
          "The wall is dark."<small>"Press Expose to see what this beam and shutter cast."</small>
        </p>
      }
    </div>
  </section>
}

pub view TrialWall() {
  <section class="panel wall trial-wall" aria-label="Your wall">
    <h3>"Your light" <LightMeter light={game.trial_light}/></h3>
    <div class="screen" class.lit={game.trial_light.holes > 0}>
      <Picture
        light={game.trial_light}
        beam={lantern.beam}
        size={picture_size}
        label="Your plate's light"
      />
      if game.trial.holes.is_empty() {
        <p class="unlit">
          "Your plate is blank."<small>"Punch a hole to let the beam through."</small>
        </p>
      } else if game.trial_light.holes == 0 {
        <p class="unlit">
          "No light gets through."<small>"The shutter covers all of your holes."</small>
        </p>
      } else {
        <StripeLines light={game.trial_light}/>
        if @shows_ruler { <Ruler beam={lantern.beam}/> }
      }
    </div>
  </section>
}

pub view Comparison() {
  live likeness = game.emblem_light.map(light => Likeness.of(light, game.trial_light))

  <div class="comparison" class.exact={@likeness?.is_exact else false}>
    <div class="gauge"><div style.width="{@likeness?.percent() else 0}%"></div></div>
    <SteadyLikeness likeness={@likeness} otherwise={unexposed_advice}/>
    <label><input type="checkbox" role="switch" checked={edit @shows_ruler}/>"Ruler"</label>
  </div>
}

// Each hole lets the same amount of light through, so the total gives their number.
view LightMeter(light: Light?) {
  <SteadyCount
    class="light-meter"
    holes={light?.holes}
    words={holes => "{holes.with_noun("hole", "holes")} lit"}
  />
}
