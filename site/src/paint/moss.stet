// The moss itself: a cushion of shoots that twist up brown when dry, and open into green stars.
import browser
import math { pi, tau }
import ./brush { Pen, between, disc, eased, line, oval, placed, scatter }
import ./color { css, mix }

const half_width = 112.0
const tallest = 58.0
const rows = 8
const leaves = 8

// The origin is the middle of the cushion's base. It grows a capsule for each time that it has
// woken.
pub fn paint_moss(pen: Pen, wetness: F64, wakings: Int, clock: F64) {
  swell = between(0.86, 1.0, eased(wetness))
  oval(pen, 0x000000, 4.0, 5.0, half_width + 14.0, 12.0, opacity: 0.28)
  for i in 0..wakings { paint_capsule(pen, i, wetness, clock) }
  pen.fill_style = css(mix(0x2e2213, 0x1c3410, wetness))
  pen.begin_path()
  pen.ellipse(0, 2, half_width, tallest * swell, 0, pi, tau)
  pen.ellipse(0, 2, half_width, 7, 0, 0, pi)
  pen.fill()
  for row in 0..rows { paint_row(pen, row, swell, wetness, clock) }
}

// The rows are arches, and each one stands in front of the last.
fn paint_row(pen: Pen, row: Int, swell: F64, wetness: F64, clock: F64) {
  rise = 1.0 - F64(row) / F64(rows - 1) * 1.08
  count = 25 - row
  for i in 0..count {
    seed = row * 40 + i
    across =
      ((F64(i) + 0.1 + 0.8 * scatter(seed, 1)) / F64(count) * 2.0 - 1.0) * (1.0 - 0.012 * F64(row))
    lump = 1.0 + 0.09 * (across * 7.0 + 1.0).sin()
    x = across * half_width
    y = -(1.0 - across * across).sqrt() * tallest * swell * rise * lump
      + 5.0 * scatter(seed, 2)
      - 2.0

    // The water soaks outward from the crown.
    open = eased(wetness * 2.0 - x.hypot(y + tallest) / 135.0)
    light = (0.25 + 0.45 * rise - 0.15 * across + 0.4 * scatter(seed, 3) - 0.1).clamp(0.0, 1.0)
    turn = tau * scatter(seed, 4) + 0.06 * open * (clock * 1.3 + F64(seed)).sin()
    placed(
      pen,
      x,
      y,
      () => paint_shoot(pen, open, light, seed),
      scale: 0.8 + 0.45 * scatter(seed, 5),
      turn: turn,
    )
    if seed % 17 == 3 and open > 0.5 { paint_bead(pen, x, y, open * 2.0 - 1.0) }
  }
}

// A dry leaf is a thin hook, and a wet one is a straight blade.
fn paint_shoot(pen: Pen, open: F64, light: F64, seed: Int) {
  color = mix(mix(0x4d381d, 0xb59660, light), mix(0x2a6118, 0xb4dc4a, light), open)
  disc(pen, mix(color, 0x1e170c, 0.5), 0.0, 0.0, 4.5)
  pen.fill_style = css(color)
  pen.begin_path()
  for leaf in 0..leaves {
    angle = tau * F64(leaf) / F64(leaves) + 1.5 * (1.0 - open) * scatter(seed, 70 + leaf)
    length = between(4.0 + 7.0 * scatter(seed, 60 + leaf), 10.5, open)
    (tip_x, tip_y) = spoke(angle + between(1.1, 0.08, open), length)
    (outer_x, outer_y) = spoke(angle + between(0.2, -0.42, open), length * between(1.1, 0.62, open))
    (inner_x, inner_y) = spoke(angle + between(0.5, 0.42, open), length * between(0.8, 0.62, open))
    pen.move_to(0, 0)
    pen.quadratic_curve_to(outer_x, outer_y, tip_x, tip_y)
    pen.quadratic_curve_to(inner_x, inner_y, 0, 0)
  }

  pen.fill()
  disc(pen, 0xeaf59a, 0.0, 0.0, 1.4, opacity: 0.5 * open)
}

fn spoke(angle: F64, length: F64) -> (F64, F64) { (length * angle.cos(), length * angle.sin()) }

fn paint_bead(pen: Pen, x: F64, y: F64, size: F64) {
  disc(pen, 0xd8f3ff, x, y, 3.4 * size, opacity: 0.5)
  disc(pen, 0xffffff, x - 1.0, y - 1.2, 1.1 * size)
}

fn paint_capsule(pen: Pen, index: Int, wetness: F64, clock: F64) {
  // Stepping by five visits all twelve places, and keeps the early ones apart.
  x = (F64((index * 5 + 3) % 12) - 5.5) * 14.0
  lean = x * 0.16 + 2.0 * (clock * 0.9 + F64(index)).sin()
  top = -tallest - 22.0 - 18.0 * scatter(index, 6) + x * x / 330.0
  line(pen, mix(0x8a5a30, 0xc2582e, wetness), 1.1, "M{x} -20 Q{x} {top + 14.0} {x + lean} {top}")
  placed(
    pen,
    x + lean,
    top,
    () => oval(pen, mix(0xb08a4e, 0xe3b04b, wetness), 0.0, -3.0, 2.2, 5.2),
    turn: lean * 0.05,
  )
}
