import browser
import ../paint/portrait { paint_portrait }
import ../rules/face { Look }
import ../words/musings { described }

fn paint(canvas: HTMLCanvasElement, look: Look) {
  pen = canvas.get_context("2d") else return
  paint_portrait(pen, look)
}

// A portrait is painted once, so its key replaces it if the face changes.
pub view Portrait(look: Look) {
  <canvas
    key={look}
    class="portrait"
    width="120"
    height="120"
    role="img"
    aria-label={described(look)}
    on.mount={paint(element, look)}
  ></canvas>
}
