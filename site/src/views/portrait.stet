import browser
import ../paint/portrait { paint_portrait }
import ../rules/look { Look }
import ../words/musings { described }
import ./canvas { keep_painted }

// A portrait keeps the look that it was first given, so its key replaces it if the look changes.
pub view Portrait(look: Look) {
  <canvas
    key={look}
    class="portrait"
    width="120"
    height="120"
    role="img"
    aria-label={described(look)}
    on.mount={await keep_painted(element, pen => paint_portrait(pen, look))}
  ></canvas>
}
