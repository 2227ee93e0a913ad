// Every canvas is painted through here, since the browser wipes them all when its graphics restart.
import browser

// Paints the canvas afresh, now and after each restart, for as long as the caller's task lasts.
pub fn keep_painted(canvas: HTMLCanvasElement, paint: fn(CanvasRenderingContext2D)) {
  pen = canvas.get_context("2d") else return
  loop {
    pen.reset()
    paint(pen)
    _ = await canvas.next_contextrestored()
  }
}
