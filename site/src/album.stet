// The exposures so far. Choosing one puts it back on the wall, which costs nothing.
import ./game
import ./lantern
import ./light { Light }
import ./likeness { Likeness }
import ./picture { Picture }
import ./verdict { Exposure }

pub view Album() {
  <section class="panel album" aria-label="Exposures">
    <h3>"Your exposures"</h3>
    if game.current.exposures.is_empty() {
      <p class="placeholder">
        "Each picture that you take is kept here, to look at again for free."
      </p>
    }
    <ol>
      for i, exposure in game.current.exposures key exposure {
        light = game.current.emblem_light(exposure) else continue
        <li><Print number={i + 1} exposure={exposure} light={light}/></li>
      }
    </ol>
  </section>
}

view Print(number: Int, exposure: Exposure, light: Light) {
  live likeness = Likeness.of(light, Light.through(game.trial, exposure.shutter))

  <button
    class="plain print"
    aria-pressed={exposure == lantern.settings}
    on.click={lantern.set(exposure)}
  >
    <Picture light={light} beam={exposure.beam} size={144} label="Exposure {number}"/>
    <span class="facts">
      <strong>"{number}. {exposure.beam.label}"</strong>
      <span>{exposure.shutter.name()}</span>
      <span class="score" class.exact={@likeness.is_exact}>"{@likeness.percent()}% alike"</span>
    </span>
  </button>
}
