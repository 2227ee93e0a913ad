// Paints the citadel, which has a tower for each gate. An opened gate lights its tower.
import browser
import ./sky { fade }

pub const width = 630.0
pub const height = 180.0

const ground = 162.0

pub fn paint(pen: CanvasRenderingContext2D, are_open: [Bool]) {
  pen.scale(F64(pen.canvas.width) / width, F64(pen.canvas.height) / height)
  bay = width / F64(are_open.size)
  paint_rampart(pen, bay / 2.0, width - bay / 2.0)
  for i, is_open in are_open {
    rank = F64(i) / F64(are_open.size - 1)
    pen.save()
    pen.translate(bay * (F64(i) + 0.5), ground)

    // The lights run through the spectrum, from red at the first gate to violet at the last.
    paint_tower(
      pen,
      78.0 + 66.0 * rank * rank + 12.0 * F64((i + 1) % 2),
      if is_open { some(280.0 * rank) } else { none },
    )
    pen.restore()
  }
}

fn paint_rampart(pen: CanvasRenderingContext2D, left: F64, right: F64) {
  pen.fill_style = fade(pen, ground - 36.0, ground, "#3f6fa5", "#0d1c3a")
  pen.fill_rect(left, ground - 30.0, right - left, 30)
  var x = left
  while x < right {
    pen.fill_rect(x, ground - 35.0, 5, 6)
    x += 10.0
  }
}

// The pen's origin is the middle of the tower's foot. `hue` is its light's, if it's lit.
fn paint_tower(pen: CanvasRenderingContext2D, tall: F64, hue: F64?) {
  if hue is some(lit) { paint_beacon(pen, tall, lit) }
  paint_crystal(pen, x: -20.0, half: 7.0, tall: tall * 0.56)
  paint_crystal(pen, x: 20.0, half: 7.0, tall: tall * 0.68)
  paint_crystal(pen, x: 0.0, half: 17.0, tall: tall)

  pen.fill_style = "#071228"
  paint_arch(pen, foot: 0.0, half: 11.0, tall: 31.0)
  if hue is some(lit) {
    pen.fill_style = "hsl({lit} 100% 80%)"
    pen.shadow_color = "hsl({lit} 100% 60%)"
    pen.shadow_blur = 26
    paint_arch(pen, foot: 0.0, half: 11.0, tall: 31.0)
  }

  var sill = 39.0
  while sill + 40.0 < tall {
    paint_arch(pen, foot: -sill, half: 2.8, tall: 11.0)
    sill += 19.0
  }
}

fn paint_beacon(pen: CanvasRenderingContext2D, tall: F64, hue: F64) {
  pen.fill_style = fade(pen, -ground, -tall, "hsl({hue} 100% 65% / 0)", "hsl({hue} 100% 72% / 0.9)")
  fill_shape(pen, [(-1.0, 4.0 - tall), (-11.0, -ground), (11.0, -ground), (1.0, 4.0 - tall)])
}

// A prism of ice with a pointed top, whose three faces catch less light from left to right.
fn paint_crystal(pen: CanvasRenderingContext2D, x: F64, half: F64, tall: F64) {
  shoulder = half * 2.1 - tall
  edges = [-1.0, -0.4, 0.4, 1.0]
  for face, color in ["#e4f5ff", "#8fc3ee", "#4677b4"] {
    (left, right) = (x + half * edges[face], x + half * edges[face + 1])
    pen.fill_style = fade(pen, -tall, 6.0, color, "#12284f")
    fill_shape(pen, [(left, 0.0), (left, shoulder), (x, -tall), (right, shoulder), (right, 0.0)])
  }
}

fn paint_arch(pen: CanvasRenderingContext2D, foot: F64, half: F64, tall: F64) {
  pen.begin_path()
  pen.move_to(-half, foot)
  pen.line_to(-half, foot - tall * 0.5)
  pen.quadratic_curve_to(-half, foot - tall * 0.82, 0, foot - tall)
  pen.quadratic_curve_to(half, foot - tall * 0.82, half, foot - tall * 0.5)
  pen.line_to(half, foot)
  pen.fill()
}

fn fill_shape(pen: CanvasRenderingContext2D, corners: [(F64, F64)]) {
  pen.begin_path()
  for (x, y) in corners { pen.line_to(x, y) }
  pen.fill()
}
