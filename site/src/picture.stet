// The canvases that show a light. `size` is a canvas's own width and height, and the style sheet
// says how large it's shown.
import browser
import ./beam { Beam }
import ./easel { Canvas }
import ./film
import ./light { Light }
import ./plate { Plate }
import ./shutter { Shutter }

// A light as one of the lantern's beams casts it.
pub view Picture(light: Light, beam: Beam, size: Size, label: Str) {
  <Photograph scene={:beam(light, beam)} size={size} label={label}/>
}

// A whole plate's light in every color at once.
pub view Moonlight(plate: Plate, size: Size, label: Str) {
  <Photograph scene={:moon(Light.through(plate, Shutter {}))} size={size} label={label}/>
}

type Scene = beam(Light, Beam) | moon(Light)

view Photograph(scene: Scene, size: Size, label: Str) {
  <Canvas
    class="picture"
    width={size}
    height={size}
    role="img"
    aria-label={label}
    subject={scene}
    paint={(pen, shown) => paint(pen, shown, size)}
  />
}

fn paint(pen: CanvasRenderingContext2D, scene: Scene, size: Size) {
  pixels = match scene {
    :beam(light, beam) => film.develop(light, beam, size)
    :moon(light) => film.develop_moonlight(light, size)
  }

  pen.put_image_data(ImageData(Uint8ClampedArray(pixels), size), 0, 0)
}
