// The canvas, and the loop that keeps it painted.
import browser
import ../paint/brush
import ../paint/motion { Cue, Motion, Stage, at_rest }
import ../paint/picture { paint_picture }
import ../paint/tableau { Tableau, tableau_of }
import ../pauses
import ../session
import ../words/nicknames { nickname }
import ../words/script { Script, Season }
import ../words/telling { true_script }

live script: Script? = match session.screen {
  :omen(entry) | :scene(entry) | :musing(entry) => true_script(session.life.family, entry)
  else => none
}

live cue: Cue = match (session.screen, @script) {
  _ if pauses.is_drifting => :drifting
  (:omen(entry), some(script)) => :omen(script.splash, entry.cast.size)
  (:title, _) => :basking
  (:scene(_), _) => :awake
  (:musing(_), _) => :drying
  else => :dozing
}

live season: Season = if pauses.is_drifting {
  Season.all[session.year % 4]
} else {
  @script?.season else :spring
}

live stage = Stage { cue: @cue, season: @season, wakings: session.life.wakings.size }

live tableau: Tableau? = session.life.wakings.last()
  .map(year => tableau_of(session.life.family, session.life.family.entry(year)))

live description = match @cue {
  :omen(splash, _) => "A drop of {splash.name} hangs over the dry, brown moss."
  :awake | :drying => "The kitchen, seen from behind the green moss."
  :basking => "A cushion of green moss on a windowsill."
  else => "A cushion of dry, brown moss on a windowsill."
}

fn animate(canvas: HTMLCanvasElement) {
  pen = canvas.get_context("2d") else return
  var motion = Motion {}
  var last_frame = await Window.next_frame()
  loop {
    now = await Window.next_frame()
    if Window.matches_media("(prefers-reduced-motion: reduce)") {
      motion = at_rest(@stage)
    } else {
      motion.advance(@stage, (now - last_frame) / 1000.0)
    }

    last_frame = now
    fit_to_screen(canvas, pen)
    paint_picture(pen, @stage, motion, @tableau)
  }
}

// Gives the canvas as many pixels as it takes up on the screen, since more would only be slower.
fn fit_to_screen(canvas: HTMLCanvasElement, pen: brush.Pen) {
  pixels = (F64(canvas.client_width) * window.device_pixel_ratio).round().to_int_clamped(320, 1920)
  scale = F64(pixels) / brush.width
  if canvas.width != pixels {
    canvas.width = pixels
    canvas.height = (brush.height * scale).to_int_clamped(1, 1920)
  }

  pen.set_transform(scale, 0, 0, scale, 0, 0)
}

pub view Picture() {
  <div class="picture">
    <canvas
      id="picture"
      role="img"
      aria-label={@description}
      on.mount={await animate(element)}
    ></canvas>
    if session.screen is :musing(_) and @tableau is some(scene) { <NameTags tableau={scene}/> }
    if session.screen != :title { <p class="year">"{session.year}"</p> }
  </div>
}

// The moss's guesses hang over the heads that they belong to.
view NameTags(tableau: Tableau) {
  for i, sighting in session.life.memory.seen_in(tableau.year) key i {
    actor = tableau.actors[i]
    <p
      class="tag"
      style.left="{100.0 * actor.x / brush.width}%"
      style.top="{100.0 * (actor.y - 66.0 * actor.scale) / brush.height}%"
    >
      {nickname(session.life.memory, sighting.figure)}
    </p>
  }
}
