// A canvas that shows a light on the wall.
import browser
import ./beam { Beam }
import ./easel { keep_painted }
import ./film
import ./light { Light }

// `size` is the canvas's own width and height. The style sheet says how large it's shown.
pub view Picture(light: Light, beam: Beam, size: Size, label: Str) {
  var canvas: HTMLCanvasElement? = none

  task paint {
    restart on @canvas, light, beam

    await keep_painted(@canvas else return, pen => show(pen, film.develop(light, beam, size)))
  }

  <canvas
    class="picture"
    width={size}
    height={size}
    role="img"
    aria-label={label}
    on.mount={@canvas = element}
  ></canvas>
}

// Fills the canvas with these pixels.
pub fn show(pen: CanvasRenderingContext2D, pixels: [u8]) {
  pen.put_image_data(ImageData(Uint8ClampedArray(pixels), pen.canvas.width), 0, 0)
}
