// A canvas that shows a light on the wall.
import browser
import ./beam { Beam }
import ./film
import ./light { Light }

// `size` is the canvas's own width and height. The style sheet says how large it's shown.
pub view Picture(light: Light, beam: Beam, size: Size, label: Str) {
  var canvas: HTMLCanvasElement? = none

  task paint {
    restart on @canvas, light, beam

    show(@canvas else return, film.develop(light, beam, size))
  }

  <canvas
    class="picture"
    width={size}
    height={size}
    role="img"
    aria-label={label}
    on.mount={@canvas = element}
  ></canvas>
}

// Fills the canvas with these pixels.
pub fn show(canvas: HTMLCanvasElement, pixels: [u8]) {
  pen = canvas.get_context("2d") else return
  pen.put_image_data(ImageData(Uint8ClampedArray(pixels), canvas.width, canvas.height), 0, 0)
}
