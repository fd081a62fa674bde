// The splash: a drop that gathers above the moss, and then falls on it or beside it.
import browser
import math { pi }
import ../words/script { Splash }
import ./brush { Pen, between, disc, eased, glow, line, oval, placed, scatter, shape }
import ./color { Color, darker, mix }

pub const seconds_to_fall = 0.45
const seconds_to_scatter = 0.7
const hanging_y = 190.0

pub data Drop { splash: Splash, age: F64 = 0.0, fall: Fall? = none }
pub data Fall { seconds: F64 = 0.0, is_hit: Bool }

table tint(splash: Splash) -> Color {
  :rain  => 0x7fc4e8
  :tea   => 0xd08a3c
  :tears => 0xc9d6f5
  :suds  => 0xa6e6dc
  :wine  => 0xe8c95a
  :milk  => 0xfaf3e2
  :snow  => 0xdff0ff
}

pub fn Drop.is_spent(self) -> Bool {
  @fall is some(fall) and fall.seconds > seconds_to_fall + seconds_to_scatter
}

pub fn paint_drop(pen: Pen, drop: Drop, clock: F64) {
  color = tint(drop.splash)
  fall = drop.fall else return paint_hanging(pen, color, eased(drop.age / 0.9), clock)
  (x, y) = if fall.is_hit { (480.0, 395.0) } else { (860.0, 545.0) }
  if fall.seconds < seconds_to_fall {
    fallen = fall.seconds / seconds_to_fall
    placed(
      pen,
      between(480.0, x, fallen),
      between(hanging_y, y, fallen * fallen),
      () => paint_bead(pen, color),
      scale: 1.0 - 0.3 * fallen,
    )
  } else {
    placed(
      pen,
      x,
      y,
      () => paint_spray(pen, color, (fall.seconds - seconds_to_fall) / seconds_to_scatter),
    )
  }
}

fn paint_hanging(pen: Pen, color: Color, swell: F64, clock: F64) {
  y = between(-60.0, hanging_y, swell) + 5.0 * (clock * 2.1).sin()
  line(pen, color, 1.5, "M480 0 V{y - 50.0 * swell}", opacity: 0.3)
  glow(pen, color, 480.0, y, 130.0, 0.3 * swell)
  placed(pen, 480.0, y, () => {
    wobble = 0.03 * (clock * 4.2).sin()
    pen.scale(1.0 + wobble, 1.0 - wobble)
    paint_bead(pen, color)
  }, scale: between(0.4, 1.0, swell))
}

fn paint_bead(pen: Pen, color: Color) {
  shape(
    pen,
    color,
    "M0 -66 C6 -40 36 -22 36 6 A36 36 0 0 1 -36 6 C-36 -22 -6 -40 0 -66",
    opacity: 0.9,
  )
  shape(
    pen,
    darker(color, 0.4),
    "M0 -66 C6 -40 36 -22 36 6 Q35 20 28 27 Q30 -12 0 -48",
    opacity: 0.3,
  )
  line(pen, mix(color, 0xffffff, 0.7), 4.0, "M-16 30 Q0 39 17 29", opacity: 0.7)
  placed(pen, -16.0, -6.0, () => oval(pen, 0xffffff, 0.0, 0.0, 5.5, 12.0, opacity: 0.85), turn: 0.5)
}

fn paint_spray(pen: Pen, color: Color, age: F64) {
  for i in 0..16 {
    angle = pi * (F64(i) + 0.5) / 16.0
    reach = (90.0 + 110.0 * scatter(i, 41)) * age
    disc(
      pen,
      color,
      reach * angle.cos(),
      130.0 * age * age - 1.2 * reach * angle.sin(),
      3.0 + 4.0 * scatter(i, 42),
      opacity: 1.0 - age,
    )
  }
}
