// Paints the night behind the citadel: stars, an aurora and mountains.
import browser
import math { tau }
import random { Rng }

pub const width = 1920.0
pub const height = 200.0

pub fn paint(pen: CanvasRenderingContext2D) {
  pen.scale(F64(pen.canvas.width) / width, F64(pen.canvas.height) / height)
  pen.fill_style = fade(pen, 0.0, height, "#040817", "#12315a")
  pen.fill_rect(0, 0, width, height)

  var rng = random.new(5)
  for _ in 0..320 { paint_star(pen, edit rng) }
  paint_aurora(pen, hue: 262.0, level: 70.0, phase: 2.4)
  paint_aurora(pen, hue: 158.0, level: 96.0, phase: 0.3)
  paint_mountains(pen, edit rng, peak: 118.0, color: "#16305a")
  paint_mountains(pen, edit rng, peak: 158.0, color: "#0b1a37")
}

// A gradient that runs down the picture.
pub fn fade(
  pen: CanvasRenderingContext2D,
  top: F64,
  bottom: F64,
  from: Str,
  to: Str,
) -> CanvasGradient {
  gradient = pen.create_linear_gradient(0, top, 0, bottom)
  gradient.add_color_stop(0, from)
  gradient.add_color_stop(1, to)
  gradient
}

fn paint_star(pen: CanvasRenderingContext2D, edit rng: Rng) {
  magnitude = rng.float().powi(4)
  pen.fill_style = "rgb(220 236 255 / {0.3 + 0.7 * magnitude})"
  pen.begin_path()
  pen.arc(rng.float() * width, rng.float() * height, 0.4 + 0.8 * magnitude, 0, tau)
  pen.fill()
}

// A curtain of thin rays, whose lower hem waves about `level`.
fn paint_aurora(pen: CanvasRenderingContext2D, hue: F64, level: F64, phase: F64) {
  pen.save()
  pen.global_composite_operation = :lighter
  for ray in 0..640 {
    x = F64(ray) * width / 640.0
    hem = level + 26.0 * (x / 170.0 + phase).sin() + 9.0 * (x / 53.0 + 2.0 * phase).sin()
    folds = 0.7 + 0.18 * (x / 11.0 + 3.0 * (x / 47.0).sin()).sin() + 0.12 * (x / 4.3).sin()

    // It's faint on the left, where the title has to be read.
    pen.global_alpha = folds * (0.06 + 0.4 * (-((x - 1150.0) / 480.0).powi(2)).exp())
    glow =
      fade(pen, hem - 95.0, hem + 16.0, "hsl({hue + 50.0} 90% 55% / 0)", "hsl({hue} 90% 55% / 0)")
    glow.add_color_stop(0.82, "hsl({hue} 90% 55%)")
    pen.fill_style = glow
    pen.fill_rect(x, hem - 95.0, width / 640.0, 111)
  }

  pen.restore()
}

fn paint_mountains(pen: CanvasRenderingContext2D, edit rng: Rng, peak: F64, color: Str) {
  pen.fill_style = fade(pen, peak, height, color, "#050914")
  pen.begin_path()
  pen.move_to(0, height)
  for step in 0..=48 {
    dip = (if step % 2 == 0 { 0.0 } else { 0.25 }) + 0.4 * rng.float()
    pen.line_to(F64(step) * width / 48.0, peak + (height - peak) * dip)
  }

  pen.line_to(width, height)
  pen.fill()
}
