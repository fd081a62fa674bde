// A browser that resets its graphics wipes every canvas, and the page has to paint them again.
import browser
import ../paint/brush { Pen }

// This is for a picture that keeps still. After a reset, the pen is as good as new.
pub fn keep_painted(canvas: HTMLCanvasElement, paint: fn(Pen)) {
  pen = canvas.get_context("2d") else return
  loop {
    paint(pen)
    _ = await canvas.next_contextrestored()
  }
}
