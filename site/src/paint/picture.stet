// Puts the whole picture together. Asleep, the view is close on the moss, and it draws back as the
// moss wakes.
import browser
import math { tau }
import ./brush { Pen, between, eased, height, line, placed, ring, scatter, slab, wash, width }
import ./color { Color, mix }
import ./dark { paint_dark, paint_tremors, paint_weather }
import ./drop { paint_drop }
import ./kitchen { long_after, paint_kitchen }
import ./moss { paint_moss }
import ./motion { Motion, Stage }
import ./tableau { Tableau }

// The tableau is that of the latest waking.
pub fn paint_picture(pen: Pen, stage: Stage, motion: Motion, tableau: Tableau?) {
  sight = eased(motion.sight)
  if sight < 1.0 { paint_sleep(pen, stage, motion) }
  if sight > 0.0 and tableau is some(scene) { paint_sight(pen, scene, motion, sight) }
  paint_sill(
    pen,
    between(490.0, 545.0, sight),
    mix(mix(motion.tint, 0x9a9078, 0.4), 0xd9ceb4, sight),
  )
  placed(
    pen,
    between(480.0, 190.0, sight),
    between(545.0, 582.0, sight),
    () => paint_moss(pen, motion.wetness, stage.wakings, motion.clock),
    scale: between(2.6, 1.15, sight),
  )
  if motion.drop is some(drop) { paint_drop(pen, drop, motion.clock) }
}

fn paint_sleep(pen: Pen, stage: Stage, motion: Motion) {
  paint_dark(pen, motion.tint, motion.clock)
  paint_weather(pen, stage.season, motion.clock, 1.0)
  if motion.cue is :omen(_, people) {
    paint_tremors(pen, people, motion.clock, eased(motion.cue_seconds))
  }
}

// The room opens out from the moss like a ripple, and closes the same way.
fn paint_sight(pen: Pen, tableau: Tableau, motion: Motion, sight: F64) {
  (x, y, radius) = (between(480.0, 190.0, sight), 480.0, 930.0 * sight)
  pen.save()
  if sight < 1.0 {
    ring(pen, 0xe3f6ff, x, y, radius, 14.0, opacity: 0.5)
    pen.begin_path()
    pen.arc(x, y, radius, 0, tau)
    pen.clip()
  }

  paint_kitchen(
    pen,
    tableau,
    if motion.cue == :awake { motion.cue_seconds } else { long_after },
    motion.clock,
  )
  pen.restore()
}

fn paint_sill(pen: Pen, top: F64, paint: Color) {
  wash(pen, paint, mix(paint, 0x14100a, 0.45), 0.0, top, width, height - top)
  slab(pen, 0xfff6dd, 0.0, top, width, 2.5, opacity: 0.3)
  for i in 0..14 {
    (x, y) = (width * scatter(i, 51) - 60.0, between(top + 10.0, height, scatter(i, 52)))
    line(pen, 0x2a2114, 1.0, "M{x} {y} q60 -3 {90.0 + 120.0 * scatter(i, 53)} 1", opacity: 0.18)
  }
}
