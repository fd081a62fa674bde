import browser
import ../paint/portrait { paint_portrait }
import ../rules/face { Look }
import ../words/musings { described }

fn paint(canvas: HTMLCanvasElement, look: Look) {
  pen = canvas.get_context("2d") else return
  paint_portrait(pen, look)
}

// A portrait is painted once, so give it a new key to show another face.
pub view Portrait(look: Look) {
  <canvas
    class="portrait"
    width="120"
    height="120"
    role="img"
    aria-label={described(look)}
    on.mount={paint(element, look)}
  ></canvas>
}
