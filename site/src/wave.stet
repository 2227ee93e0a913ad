// The one wave calculation, which gives the brightness on a far wall (Fraunhofer diffraction).
//
// A place on the wall is measured in orders. One order from the middle, the light from two cells
// that are next to each other has slipped by one whole wave. So on the way there, two holes that
// are n cells apart make n dark stripes.
import math { pi, tau }
import ./grid { side }
import ./light { Light }
import ./spacing { Spacing, spacings }

// A pinhole is round, and this is its width in cells.
const pinhole_width = 0.62

// How many orders fit between the middle of the wall and its edge. Longer waves spread wider.
pub fn orders_to_edge(nanometers: F64) -> F64 { 780.0 / nanometers }

// Returns the brightness of `size` by `size` pixels, row by row, where 1 is the middle of a single
// hole's light.
pub fn brightness(light: Light, nanometers: F64, size: Size) -> List<F64> {
  orders =
    List.filled_by(size, i => (F64(2 * i + 1) / F64(size) - 1.0) * orders_to_edge(nanometers))
  columns = orders.map(x => Harmonics(x))
  var pixels = List.filled(size * size, 0.0)

  // Every picture looks the same upside down, so each pixel of the top half serves twice.
  for row in 0..size.ceil_div(2) {
    y = orders[row]
    stripes = stripes_along(light, y)
    for column, x in orders {
      // Where the waves cancel, rounding can leave the sum a hair below zero.
      value = max(stripes.dot(columns[column]), 0.0) * pinhole_glow(x * x + y * y)
      at = row * size + column
      pixels[at] = value
      pixels[size * size - 1 - at] = value
    }
  }

  pixels
}

// A pair's waves are in step wherever right x + down y is a whole number. For each such stripe that
// crosses the wall, returns the point of its middle that's nearest to the wall's own, as fractions
// of the way to the edge.
pub fn bright_stripes(spacing: Spacing, nanometers: F64) -> List<(F64, F64)> {
  slip_at_corner = F64(spacing.right.abs() + spacing.down) * orders_to_edge(nanometers)
  outermost = (slip_at_corner.ceil().to_int() else panic("a wall has a width")) - 1
  scale = F64(spacing.length_squared()) * orders_to_edge(nanometers)
  List.filled_by(2 * outermost + 1, i => {
    slip = i - outermost
    (F64(slip * spacing.right) / scale, F64(slip * spacing.down) / scale)
  })
}

// A number for the cosine and the sine of each whole frequency that fits on the grid.
data Harmonics { cosines: List<F64>, sines: List<F64> }

fn Harmonics.new(orders: F64) -> Harmonics {
  Harmonics {
    cosines: List.filled_by(side, n => (tau * F64(n) * orders).cos()),
    sines: List.filled_by(side, n => (tau * F64(n) * orders).sin()),
  }
}

fn Harmonics.dot(self, other: Harmonics) -> F64 {
  var total = 0.0
  for n in 0..side {
    total += @cosines[n] * other.cosines[n] + @sines[n] * other.sines[n]
  }

  total
}

// Each hole adds 1, and each pair adds 2 cos(tau (right x + down y)). Along one row of the wall, y
// is fixed, so that sum comes down to a few harmonics of x, however many holes there are.
fn stripes_along(light: Light, y: F64) -> Harmonics {
  phases = Harmonics(y)
  var stripes = Harmonics { cosines: List.filled(side, 0.0), sines: List.filled(side, 0.0) }
  stripes.cosines[0] = F64(light.holes)
  for i, spacing in spacings {
    strength = 2.0 * F64(light.pairs[i])
    frequency = spacing.right.abs()
    stripes.cosines[frequency] += strength * phases.cosines[spacing.down]
    stripes.sines[frequency] -= strength * phases.sines[spacing.down] * F64(spacing.right).sign()
  }

  stripes
}

// The Airy disk of one pinhole, (2 J1(t) / t)², by its power series.
fn pinhole_glow(orders_squared: F64) -> F64 {
  step = -orders_squared * (pi * pinhole_width / 2.0) * (pi * pinhole_width / 2.0)
  var amplitude = 1.0, term = 1.0
  for k in 1..=12 {
    term *= step / F64(k * (k + 1))
    amplitude += term
  }

  amplitude * amplitude
}
