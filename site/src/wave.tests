import math { pi, tau }
import ./beam { Beam }
import ./grid { Cell }
import ./light { Light }
import ./plate { Plate }
import ./shutter { Shutter }
import ./spacing { spacings }

// The textbook way: add up one wave from each uncovered hole, and square the result.
fn summed_waves(plate: Plate, shutter: Shutter, x: F64, y: F64) -> F64 {
  var real = 0.0, imaginary = 0.0
  for hole in plate.holes {
    if not shutter.uncovers(hole) { continue }
    phase = tau * (F64(hole.column) * x + F64(hole.row) * y)
    real += phase.cos()
    imaginary += phase.sin()
  }

  real * real + imaginary * imaginary
}

// Adds up the waves from thin strips across a round hole.
fn summed_pinhole(orders: F64) -> F64 {
  var amplitude = 0.0
  for strip in 0..40 {
    angle = pi * (F64(strip) + 0.5) / 40.0
    amplitude += (pi * 0.62 * orders * angle.cos()).cos() * angle.sin().powi(2) / 20.0
  }

  amplitude * amplitude
}

test "every pixel agrees with the textbook sum of waves" (
  cells: List<Cell>,
  shutter: Shutter,
  beam: Beam,
) {
  plate = Plate(cells)
  size = each(8, 9)
  pixel = 2.0 * 780.0 / beam.nanometers / F64(size)
  for at, value in brightness(Light.through(plate, shutter), beam.nanometers, size) {
    x = (F64(at % size) - F64(size - 1) / 2.0) * pixel
    y = (F64(at / size) - F64(size - 1) / 2.0) * pixel
    expect (value - summed_waves(plate, shutter, x, y) * summed_pinhole(x.hypot(y))).abs() < 1e-6
  }
}

// Counts the dips in the middle row, from the middle of the wall to one order out.
fn count_dark_stripes(drawing: Str, beam: Beam) -> Int {
  size = 201
  pixels = brightness(Light.through(Plate.drawn(drawing), Shutter {}), beam.nanometers, size)
  middle = size * size / 2
  end = middle + (100.5 / orders_to_edge(beam.nanometers)).to_int_clamped(0, 100)
  var count = 0
  for at in middle..end {
    if pixels[at] < pixels[at - 1] and pixels[at] <= pixels[at + 1] { count += 1 }
  }

  count
}

test "wider spacings make finer stripes, with one to an order for each cell, in every color" {
  gap = each(1..=6)
  expect count_dark_stripes("o{".".repeat(gap - 1)}o", each(Beam.all)) == gap
}

test "every bright stripe that crosses the wall is found, where the textbook sum is brightest" {
  beam = each(Beam.all)
  edge = 780.0 / beam.nanometers
  for step in spacings {
    from = Cell { column: max(-step.right, 0), row: 0 }
    pair = Plate([from, Cell { column: from.column + step.right, row: step.down }])
    stripes = bright_stripes(step, beam.nanometers)
    expect stripes.all(((x, y)) => summed_waves(pair, Shutter {}, x * edge, y * edge) > 3.999)

    // The wall's diagonal crosses them all, so its peaks count them.
    lean = if step.right < 0 { -1.0 } else { 1.0 }
    levels = List.filled_by(1001, i => {
      along = edge * F64(i - 500) / 500.0
      summed_waves(pair, Shutter {}, lean * along, along)
    })

    peaks = List.filled_by(999, i => levels[i] < levels[i + 1] and levels[i + 1] >= levels[i + 2])
    expect stripes.size == peaks.count(is_peak => is_peak)
  }
}
