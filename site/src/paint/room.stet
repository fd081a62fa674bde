// The kitchen behind the people. It's redecorated every twenty years, and keeps the marks of old
// decisions: a piano or its shadow, a pear tree in the yard, and photographs on the wall.
import browser
import ../rules/look { Look }
import ./brush {
  Pen, disc, fraction, glow, height, line, oval, placed, scatter, shape, slab, wash, width,
}
import ./color { Color, darker, mix }
import ./portrait { paint_portrait }
import ./tableau { Tableau }

pub table Decor | paper: Color | pattern: Color | trim: Color | cloth: Color {
  sprigs        | 0xe3d6ac     | 0xb8a878       | 0x7d9470    | 0xc4574a
  circles       | 0xe6bd74     | 0xd1853c       | 0x7c5434    | 0x7f9a48
  stripes       | 0xe9cdbd     | 0xd8ad9d       | 0x6d8c9c    | 0x4f7fa3
  plain         | 0xc3d2c8     | 0xb4c6ba       | 0x47616b    | 0xd9aa45
}

pub fn decor_in(year: Int) -> Decor { Decor.all[(year - 1946) / 20] }

pub fn paint_room(pen: Pen, tableau: Tableau, clock: F64) {
  decor = decor_in(tableau.year)
  is_lamp_lit = tableau.script.is_night and tableau.script.prop != :candle
  paint_wall(pen, decor)
  placed(pen, 85.0, 250.0, () => if tableau.furnishings.has_piano {
    paint_piano(pen)
  } else {
    paint_gap(pen)
  })

  placed(pen, 715.0, 85.0, () => paint_back_window(pen, tableau, decor, clock))
  for i, look in tableau.wall_photographs {
    placed(
      pen,
      96.0 + 62.0 * F64(i % 4),
      62.0 + 70.0 * F64(i / 4),
      () => paint_frame(pen, look),
      turn: 0.08 * (scatter(i, 71) - 0.5),
    )
  }

  placed(pen, 620.0, 95.0, () => paint_clock(pen, decor, tableau.script.is_night))
  if tableau.script.is_night { slab(pen, 0x141833, 0.0, 0.0, width, height, opacity: 0.58) }
  placed(pen, 490.0, 0.0, () => paint_lamp(pen, decor, is_lamp_lit))
}

fn paint_wall(pen: Pen, decor: Decor) {
  wash(pen, darker(decor.paper, 0.12), decor.paper, 0.0, 0.0, width, 360.0)
  for column in 0..20 {
    x = 48.0 * F64(column) + 10.0
    if decor == :stripes { slab(pen, decor.pattern, x, 0.0, 18.0, 360.0, opacity: 0.7) }
    for row in 0..6 {
      y = 60.0 * F64(row) + 30.0 * F64(column % 2) + 12.0
      if decor == :sprigs {
        line(pen, decor.pattern, 2.0, "M{x} {y + 9.0} v-18 m0 7 l-6 -6 m6 12 l6 -6")
      }

      if decor == :circles {
        disc(pen, decor.pattern, x, y, 19.0, opacity: 0.4)
        disc(pen, decor.paper, x, y, 9.0)
      }
    }
  }

  wash(pen, decor.trim, darker(decor.trim, 0.4), 0.0, 355.0, width, 245.0)
  slab(pen, mix(decor.trim, 0xffffff, 0.3), 0.0, 350.0, width, 9.0)
  for board in 0..24 {
    slab(pen, 0x000000, 40.0 * F64(board), 359.0, 1.5, 240.0, opacity: 0.13)
  }
}

fn paint_piano(pen: Pen) {
  slab(pen, 0x000000, 6.0, 8.0, 214.0, 300.0, opacity: 0.15)
  wash(pen, 0x62381f, 0x3c2113, 0.0, 0.0, 210.0, 300.0)
  slab(pen, 0x7a4829, -6.0, -8.0, 222.0, 12.0)
  line(pen, 0x8d5a35, 2.0, "M16 20 H194 V92 H16 Z")
  shape(pen, 0xf1e8d0, "M72 44 H138 L142 102 H68 Z")
  line(pen, 0x8a8068, 1.0, "M78 58 H132 M77 70 H133 M76 82 H134 M105 44 V102")
  slab(pen, 0x2b170d, -8.0, 106.0, 226.0, 42.0)
  for note in 0..21 {
    slab(pen, 0xf5eedb, 10.0 * F64(note), 114.0, 9.0, 24.0)
    if note > 0 and note % 7 is not (0 | 3) {
      slab(pen, 0x17110d, 10.0 * F64(note) - 3.5, 114.0, 6.0, 14.0)
    }
  }
}

// Where the piano stood, the wall is a little less faded.
fn paint_gap(pen: Pen) {
  slab(pen, 0xffffff, 0.0, 0.0, 210.0, 100.0, opacity: 0.22)
  line(pen, 0x4a3a22, 1.5, "M0 100 V0 H210 V100", opacity: 0.16)
}

table Outdoors | sky: Color | ground: Color | leaves: Color {
  spring       | 0xb5d9e8   | 0x8fbf62      | 0xf9e9ec
  summer       | 0x86c3ec   | 0x76a845      | 0x4f8f3a
  autumn       | 0xe3c9a0   | 0xa39549      | 0xd98a33
  winter       | 0xb4bfd1   | 0xf1f4f8      | 0xf1f4f8
}

fn paint_back_window(pen: Pen, tableau: Tableau, decor: Decor, clock: F64) {
  outdoors = Outdoors.all[Int(tableau.script.season)]
  is_raining = tableau.script.splash == :rain
  sky = if tableau.script.is_night {
    0x232d63
  } else if is_raining {
    0x8e9fae
  } else {
    outdoors.sky
  }

  pen.save()
  pen.clip(Path2D("M0 0 H160 V215 H0 Z"), :nonzero)
  wash(pen, sky, mix(sky, 0xffffff, 0.45), 0.0, 0.0, 160.0, 215.0)
  if not is_raining { disc(pen, 0xfffbe0, 128.0, 34.0, 14.0, opacity: 0.9) }
  for plank in 0..11 { slab(pen, 0xa08a6a, 15.0 * F64(plank), 150.0, 13.0, 40.0) }
  slab(pen, outdoors.ground, 0.0, 183.0, 160.0, 32.0)
  if tableau.furnishings.pear_tree_age is some(age) {
    placed(
      pen,
      72.0,
      200.0,
      () => paint_pear_tree(pen, outdoors),
      scale: min(1.0, 0.3 + F64(age) / 35.0),
    )
  }

  if is_raining or outdoors == :winter { paint_falling(pen, is_raining, clock) }
  pen.restore()
  line(pen, 0xf3ecdb, 9.0, "M0 0 H160 V215 H0 Z")
  line(pen, 0xf3ecdb, 4.0, "M80 0 V215 M0 108 H160")
  slab(pen, mix(decor.trim, 0xffffff, 0.5), -12.0, 216.0, 184.0, 9.0)
}

fn paint_falling(pen: Pen, is_rain: Bool, clock: F64) {
  for i in 0..26 {
    x = 170.0 * scatter(i, 75)
    y = 230.0 * fraction(scatter(i, 76) + clock * (if is_rain { 1.3 } else { 0.12 })) - 15.0
    if is_rain {
      line(pen, 0xeaf4ff, 1.3, "M{x} {y} l-3 14", opacity: 0.7)
    } else {
      disc(pen, 0xffffff, x, y, 2.0)
    }
  }
}

fn paint_pear_tree(pen: Pen, outdoors: Outdoors) {
  line(pen, 0x54391f, 11.0, "M0 0 Q-5 -40 0 -75")
  line(
    pen,
    0x54391f,
    4.5,
    "M0 -70 Q-30 -85 -44 -125 M0 -70 Q5 -115 -4 -160 M0 -62 Q34 -80 46 -128 M-26 -92 L-56 -98 M2 -118 L24 -150",
  )
  if outdoors == :winter { return }
  for i in 0..30 {
    (x, y) = (110.0 * scatter(i, 81) - 55.0, -80.0 - 85.0 * scatter(i, 82))
    disc(
      pen,
      mix(outdoors.leaves, 0x3f7030, 0.3 * scatter(i, 83)),
      x * (1.0 + (y + 80.0) / 220.0),
      y,
      17.0,
      opacity: 0.9,
    )
  }

  if outdoors == :spring { return }
  for i in 0..9 {
    oval(pen, 0xe6dc5a, 84.0 * scatter(i, 84) - 42.0, -82.0 - 65.0 * scatter(i, 85), 4.0, 6.0)
  }
}

// These are too small and too faded for the moss to make out, so they aren't sightings.
fn paint_frame(pen: Pen, look: Look) {
  slab(pen, 0x46301d, 0.0, 0.0, 52.0, 56.0)
  placed(pen, 4.4, 5.0, () => paint_portrait(pen, look, ground: 0xc9b68f), scale: 0.36)
  slab(pen, 0xb89a62, 4.4, 5.0, 43.2, 43.2, opacity: 0.5)
}

fn paint_clock(pen: Pen, decor: Decor, is_night: Bool) {
  disc(pen, darker(decor.trim, 0.2), 0.0, 0.0, 30.0)
  disc(pen, 0xf7f1df, 0.0, 0.0, 24.0)
  line(pen, 0x3a2e22, 2.2, if is_night { "M-7 -11 L0 0 L3 -19" } else { "M12 6 L0 0 L-14 -13" })
}

fn paint_lamp(pen: Pen, decor: Decor, is_lit: Bool) {
  if is_lit { glow(pen, 0xffc56b, 0.0, 170.0, 430.0, 0.62) }
  line(pen, 0x3a2e22, 3.0, "M0 0 V44")
  disc(pen, if is_lit { 0xfff6cf } else { 0xe9e3d0 }, 0.0, 80.0, 13.0)
  shape(pen, decor.cloth, match decor {
    :sprigs => "M-24 40 H24 L44 80 H-44 Z"
    :circles => "M-46 80 C-46 28 46 28 46 80 Z"
    :stripes => "M-6 40 H6 L56 80 H-56 Z"
    :plain => "M-34 40 H34 V80 H-34 Z"
  })
}
