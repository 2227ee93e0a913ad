// Every canvas is painted through here, since the browser wipes them all when its graphics restart.
import browser

// A canvas that's painted again whenever its subject changes.
pub view Canvas<T: Copy + Equal + Owned>(
  subject: T,
  paint: later nonblocking fn(CanvasRenderingContext2D, T),
  ...canvas,
) {
  var mounted: HTMLCanvasElement? = none

  task repaint {
    restart on @mounted, subject

    await keep_painted(@mounted else return, pen => paint(pen, subject))
  }

  <canvas on.mount={@mounted = element} .../>
}

// Paints the canvas afresh, now and after each restart, for as long as the caller's task lasts.
pub fn keep_painted(canvas: HTMLCanvasElement, paint: fn(CanvasRenderingContext2D)) {
  pen = canvas.get_context("2d") else return
  loop {
    pen.reset()
    paint(pen)
    _ = await canvas.next_contextrestored()
  }
}
