// The canvas, and the loop that keeps it painted.
import browser
import ../paint/brush
import ../paint/motion { Cue, Motion, Stage, at_rest }
import ../paint/picture { paint_picture }
import ../session
import ../words/script { Script, Season }
import ../words/telling { true_script }

const pixels_per_unit = 1.5

live script: Script? = match session.screen {
  :omen(entry) | :scene(entry) | :musing(entry) => true_script(session.life.family, entry)
  else => none
}

live cue: Cue = match (session.screen, @script) {
  _ if session.is_drifting => :drifting
  (:omen(entry), some(script)) => :omen(script.splash, entry.cast.size)
  (:title, _) => :basking
  (:scene(_), _) => :awake
  (:musing(_), _) => :drying
  else => :dozing
}

live season: Season = if session.is_drifting {
  Season.all[session.year % 4]
} else {
  @script?.season else :spring
}

live stage = Stage { cue: @cue, season: @season, wakings: session.life.wakings.size }

live description = match @cue {
  :omen(splash, _) => "A drop of {splash.name} hangs over the dry, brown moss."
  :awake | :drying => "The kitchen, seen from behind the green moss."
  :basking => "A cushion of green moss on a windowsill."
  else => "A cushion of dry, brown moss on a windowsill."
}

fn animate(canvas: HTMLCanvasElement) {
  pen = canvas.get_context("2d") else return
  var motion = Motion {}
  var last_frame = await Window.next_frame()
  loop {
    now = await Window.next_frame()
    if Window.matches_media("(prefers-reduced-motion: reduce)") {
      motion = at_rest(@stage)
    } else {
      motion.advance(@stage, (now - last_frame) / 1000.0)
    }

    last_frame = now
    pen.set_transform(pixels_per_unit, 0, 0, pixels_per_unit, 0, 0)
    paint_picture(pen, @stage, motion)
  }
}

pub view Picture() {
  <div class="picture">
    <canvas
      id="picture"
      width={brush.width * pixels_per_unit}
      height={brush.height * pixels_per_unit}
      role="img"
      aria-label={@description}
      on.mount={await animate(element)}
    ></canvas>
    if session.screen != :title { <p class="year">"{session.year}"</p> }
  </div>
}
