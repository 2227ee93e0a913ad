// The beam's color and the shutter's window. Both plates are always lit with these same settings.
import ./beam { Beam }
import ./shutter { Shutter }
import ./verdict { Exposure }

pub var beam = Beam.jade
pub var shutter = Shutter {}

pub live settings = Exposure { beam: @beam, shutter: @shutter }

// While a drag over the ice is framing a window, the shutter hasn't settled.
pub var is_framing = false

pub fn set_framing(is_on: Bool) { @is_framing = is_on }

pub fn set_beam(choice: Beam) { @beam = choice }

pub fn set_shutter(window: Shutter) { @shutter = window }

pub fn set(exposure: Exposure) {
  @beam = exposure.beam
  @shutter = exposure.shutter
}
