// The row of gems that sets the beam's color.
import ./beam { Beam }
import ./lantern

pub view BeamChoice() {
  <div class="beams" role="group" aria-label="Beam color">
    for choice in Beam.all {
      <button
        class="plain"
        style.--gem={choice.css_color}
        aria-pressed={choice == lantern.beam}
        on.click={lantern.set_beam(choice)}
      >
        {choice.label}
      </button>
    }
  </div>
}
