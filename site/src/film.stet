// Turns the brightness on the wall into colored pixels.
import ./beam { Beam }
import ./light { Light }
import ./wave

// How strongly a light exposes each layer of the film. No color is pure, so the brightest stars
// burn out to white.
data Tint { red: F64, green: F64, blue: F64 }

table tint_of(beam: Beam) -> Tint {
  :ruby     => Tint { red: 2.6, green: 0.2, blue: 0.26 }
  :amber    => Tint { red: 2.6, green: 1.0, blue: 0.13 }
  :jade     => Tint { red: 0.18, green: 2.1, blue: 0.9 }
  :sapphire => Tint { red: 0.3, green: 0.7, blue: 3.2 }
}

// Returns `size` by `size` pixels, with bytes for the red, green, blue and opacity of each.
pub fn develop(light: Light, beam: Beam, size: Size) -> List<u8> {
  tint = tint_of(beam)
  var bytes = List<u8>()
  for level in levels(light, beam.nanometers, size) {
    put_pixel(edit bytes, level * tint.red, level * tint.green, level * tint.blue)
  }

  bytes
}

// Moonlight is every wavelength at once, and each spreads by its own amount.
const spectrum: List<(F64, Tint)> = [
  (420.0, Tint { red: 0.3, green: 0.0, blue: 1.1 }),
  (460.0, Tint { red: 0.0, green: 0.2, blue: 1.5 }),
  (500.0, Tint { red: 0.0, green: 0.8, blue: 0.3 }),
  (540.0, Tint { red: 0.0, green: 1.0, blue: 0.0 }),
  (600.0, Tint { red: 0.9, green: 0.25, blue: 0.0 }),
  (650.0, Tint { red: 1.1, green: 0.0, blue: 0.0 }),
]

pub fn develop_moonlight(light: Light, size: Size) -> List<u8> {
  layers = spectrum.map(((nanometers, _)) => levels(light, nanometers, size))
  var bytes = List<u8>()
  for at in 0..size * size {
    var red = 0.0, green = 0.0, blue = 0.0
    for i, (_, tint) in spectrum {
      red += layers[i][at] * tint.red
      green += layers[i][at] * tint.green
      blue += layers[i][at] * tint.blue
    }

    put_pixel(edit bytes, red, green, blue)
  }

  bytes
}

// More holes make the stars far brighter, so the film is exposed for less time. That depends only
// on the light, so equal lights always give equal pictures.
fn levels(light: Light, nanometers: F64, size: Size) -> List<F64> {
  gain = F64(max(light.holes, 1)).pow(-1.45)
  var found = wave.brightness(light, nanometers, size)
  for edit level in found { level *= gain }
  found
}

// The film's response to each level of light, which lifts the faint fringes and flattens out
// toward white. Looking it up is several times faster than working it out for each pixel.
const steps_per_level = 512.0

const response: List<u8> = List.filled_by(4096, step => {
  u8((255.0 * (1.0 - (-F64(step) / steps_per_level).exp()).pow(0.8)).to_int_clamped(0, 255))
})

fn respond(level: F64) -> u8 {
  response[(level * steps_per_level).to_int_clamped(0, response.size - 1)]
}

fn put_pixel(edit bytes: List<u8>, red: F64, green: F64, blue: F64) {
  bytes.push(respond(red))
  bytes.push(respond(green))
  bytes.push(respond(blue))
  bytes.push(255)
}
