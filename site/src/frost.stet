// Paints the ice that hides an emblem. It knows nothing of the holes, so it can't give them away.
import browser
import math { tau }
import random { Rng }
import ./grid { side }

pub fn paint(pen: CanvasRenderingContext2D) {
  size = F64(pen.canvas.width)
  ice = pen.create_linear_gradient(0, 0, size, size)
  ice.add_color_stop(0, "#6ea6d4")
  ice.add_color_stop(0.5, "#2b5a8f")
  ice.add_color_stop(1, "#4a82b8")
  pen.fill_style = ice
  pen.fill_rect(0, 0, size, size)

  var rng = random.new(11)
  for _ in 0..26 { paint_facet(pen, size, edit rng) }

  // Ferns of frost grow inward from all round the edge.
  pen.stroke_style = "rgb(235 248 255 / 0.3)"
  pen.line_width = 1.2
  for i in 0..22 {
    angle = tau * F64(i) / 22.0
    (x, y) = (size * (0.5 - 0.68 * angle.cos()), size * (0.5 - 0.68 * angle.sin()))
    pen.begin_path()
    trace_fern(pen, x, y, angle + rng.float() - 0.5, size * (0.22 + 0.16 * rng.float()), 2)
    pen.stroke()
  }

  pen.fill_style = "rgb(225 243 255 / 0.3)"
  for line in 1..side {
    at = size * F64(line) / F64(side)
    pen.fill_rect(at - 1.0, 0, 2, size)
    pen.fill_rect(0, at - 1.0, size, 2)
  }
}

fn paint_facet(pen: CanvasRenderingContext2D, size: F64, edit rng: Rng) {
  pen.fill_style = if rng.chance(0.5) { "rgb(255 255 255 / 0.05)" } else { "rgb(8 30 70 / 0.08)" }
  pen.begin_path()
  for _ in 0..3 {
    pen.line_to(size * (1.4 * rng.float() - 0.2), size * (1.4 * rng.float() - 0.2))
  }

  pen.fill()
}

fn trace_fern(pen: CanvasRenderingContext2D, x: F64, y: F64, angle: F64, length: F64, depth: Int) {
  (dx, dy) = (length * angle.cos(), length * angle.sin())
  pen.move_to(x, y)
  pen.line_to(x + dx, y + dy)
  if depth == 0 { return }
  branches = 3 * depth + 1
  for branch in 1..branches {
    along = F64(branch) / F64(branches)
    for turn in [-tau / 6.0, tau / 6.0] {
      trace_fern(
        pen,
        x + dx * along,
        y + dy * along,
        angle + turn,
        length * 0.42 * (1.0 - along),
        depth - 1,
      )
    }
  }
}
