// The table, what's on it, and the curtains that frame the view.
import browser
import ../words/script { Prop }
import ./brush { Pen, disc, glow, line, mirrored, oval, placed, ring, scatter, shape, slab, width }
import ./color { darker, mix }
import ./room { Decor, decor_in }
import ./tableau { Tableau, table_top }

pub fn paint_table(pen: Pen, tableau: Tableau) {
  cloth = decor_in(tableau.year).cloth
  top = "M130 {table_top} H850 L925 570 H55 Z"
  shape(pen, 0xf5eddb, top)
  pen.save()
  pen.clip(Path2D(top), :nonzero)
  for i in 0..15 {
    across = F64(i) - 7.0
    line(
      pen,
      cloth,
      24.0,
      "M{490.0 + across * 50.0} {table_top - 10.0} L{490.0 + across * 62.0} 580",
      opacity: 0.3,
    )
  }

  for y in [8.0, 34.0, 64.0] {
    slab(pen, cloth, 0.0, table_top + y, width, 12.0 + y / 14.0, opacity: 0.3)
  }

  pen.restore()
}

pub fn paint_belongings(pen: Pen, tableau: Tableau, clock: F64) {
  placed(pen, prop_place(tableau), 520.0, () => paint_prop(pen, tableau.script.prop, clock))
  if tableau.furnishings.has_cat { placed(pen, 790.0, 522.0, () => paint_cat(pen, clock)) }
}

// The prop stands between two people, where it hides nobody's face.
fn prop_place(tableau: Tableau) -> F64 {
  if tableau.actors.size == 1 { return 600.0 }
  (tableau.actors[0].x + tableau.actors[1].x) / 2.0
}

fn paint_prop(pen: Pen, prop: Prop, clock: F64) {
  oval(pen, 0x000000, 3.0, 0.0, 46.0, 7.0, opacity: 0.16)
  match prop {
    :teapot => {
      line(pen, 0x6b3f24, 7.0, "M26 -42 C56 -48 54 -12 28 -14 M-26 -18 Q-44 -20 -48 -44")
      shape(pen, 0x7d4a2a, "M-22 0 C-46 -20 -34 -54 0 -54 C34 -54 46 -20 22 0 Z")
      disc(pen, 0x6b3f24, 0.0, -57.0, 6.0)
      line(pen, 0xf0dfbc, 5.0, "M-31 -30 Q0 -24 31 -30")
      line(
        pen,
        0xffffff,
        4.0,
        "M-49 -54 q{8.0 * clock.sin() - 8.0} -14 0 -24 t0 -24",
        opacity: 0.35,
      )
    }
    :boxes => {
      slab(pen, 0xb98c55, -52.0, -56.0, 104.0, 56.0)
      slab(pen, 0xcfa56b, -34.0, -92.0, 62.0, 36.0)
      line(pen, 0x6f4f2b, 2.0, "M0 -56 V0 M-52 -28 H52 M-3 -92 V-56")
    }
    :flowers => {
      for i in 0..7 {
        (x, y) = (12.0 * F64(i) - 36.0, -72.0 - 26.0 * scatter(i, 91))
        line(pen, 0x4f7d3a, 2.5, "M0 -30 Q{x / 3.0} -60 {x} {y}")
        disc(pen, if i % 2 == 0 { 0xfdf6ea } else { 0xeea3ad }, x, y, 11.0)
        disc(pen, 0xe8b93f, x, y, 3.6)
      }

      shape(pen, 0x5c8fae, "M-14 0 Q-28 -22 -11 -46 H11 Q28 -22 14 0 Z")
    }
    :ring => {
      slab(pen, 0x6e1f2e, -20.0, -46.0, 40.0, 28.0)
      slab(pen, 0xf3e7d5, -16.0, -42.0, 32.0, 24.0)
      ring(pen, 0xd9a82e, 0.0, -22.0, 8.0, 3.0)
      slab(pen, 0x8c2a3b, -22.0, -18.0, 44.0, 18.0)
      glow(pen, 0xffffff, 0.0, -32.0, 16.0 + 4.0 * (clock * 3.0).sin(), 1.0)
    }
    :suitcase => {
      line(pen, 0x46291a, 5.0, "M-15 -66 v-10 h30 v10")
      slab(pen, 0x8a512d, -58.0, -66.0, 116.0, 66.0)
      line(pen, 0x5a341d, 7.0, "M-34 -63 V-3 M34 -63 V-3")
      disc(pen, 0xe8d8a8, 6.0, -32.0, 12.0)
    }
    :letter => {
      shape(pen, 0xfffdf4, "M-40 0 L-34 -48 H42 L38 0 Z")
      line(pen, 0x9c917a, 1.6, "M-40 0 L-34 -48 H42 L38 0 Z M-34 -48 L2 -20 L42 -48")
    }
    :cake => {
      oval(pen, 0xffffff, 0.0, -2.0, 54.0, 7.0)
      slab(pen, 0xb9763f, -40.0, -42.0, 80.0, 39.0)
      slab(pen, 0xb3343c, -40.0, -20.0, 80.0, 4.0)
      shape(
        pen,
        0xfff6e6,
        "M-42 -46 H42 V-34 q-7 10 -14 0 q-7 12 -14 0 q-7 8 -14 0 q-7 12 -14 0 q-7 8 -14 0 q-7 10 -14 0 Z",
      )
      disc(pen, 0xc22f3a, 0.0, -51.0, 6.0)
    }
    :candle => {
      glow(pen, 0xffcf70, 0.0, -76.0, 110.0 + 5.0 * (clock * 7.0).sin(), 0.6)
      slab(pen, 0xfbf3dc, -8.0, -62.0, 16.0, 58.0)
      oval(pen, 0xb98f3a, 0.0, -3.0, 26.0, 6.0)
      shape(pen, 0xffc247, "M0 -63 Q-12 -72 {2.0 * (clock * 5.0).sin()} -92 Q12 -72 0 -63")
    }
    :bowl | :pears => {
      for i in 0..5 {
        (x, y) = (15.0 * F64(i) - 30.0, -34.0 - 7.0 * F64(i % 2))
        disc(pen, if prop == :pears { 0xc5c545 } else { 0xffffff }, x, y, 12.0)
        if prop == :pears { oval(pen, 0xd3cf52, x, y - 13.0, 6.5, 10.0) }
      }

      shape(pen, 0xd9b474, "M-50 -34 H50 Q44 0 20 0 H-20 Q-44 0 -50 -34")
      line(pen, 0x4f7fa3, 4.0, "M-44 -24 H44")
    }
    :book => mirrored(pen, () => {
      shape(pen, 0x7c2f2a, "M0 2 L60 -2 L52 -34 L0 -30 Z")
      shape(pen, 0xfffaea, "M0 -2 Q26 -12 55 -6 L47 -38 Q22 -44 0 -33 Z")
      line(
        pen,
        0x9c917a,
        1.3,
        "M0 -2 V-33 M9 -28 Q24 -35 41 -31 M10 -20 Q26 -27 43 -23 M10 -12 Q27 -19 45 -15",
      )
    })
    :seedling => {
      line(pen, 0x5d4127, 4.0, "M0 -34 Q-4 -80 4 -122 M-1 -70 L-20 -94 M0 -88 L18 -104")
      shape(pen, 0xb9623a, "M-18 0 L-24 -30 H-28 V-40 H28 V-30 H24 L18 0 Z")
    }
    :television => {
      line(pen, 0x4a4a4a, 2.0, "M-22 -112 L0 -76 L26 -108")
      slab(pen, 0x6b4226, -48.0, -76.0, 96.0, 76.0)
      slab(pen, mix(0x9fb4bd, 0xc9d9de, 0.5 + 0.5 * (clock * 3.0).sin()), -40.0, -68.0, 62.0, 56.0)
      for knob in [-56.0, -36.0] { disc(pen, 0xe3d3a8, 35.0, knob, 5.0) }
    }
    :bottle => {
      shape(pen, 0xfffdf5, "M-17 0 V-44 L-9 -62 V-72 H9 V-62 L17 -44 V0 Z")
      line(pen, 0x8fa6b3, 1.5, "M-17 0 V-44 L-9 -62 V-72 H9 V-62 L17 -44 V0 Z")
      slab(pen, 0xc4574a, -11.0, -77.0, 22.0, 6.0)
    }
  }
}

fn paint_cat(pen: Pen, clock: F64) {
  fur = 0x26242b
  line(pen, fur, 9.0, "M20 -5 Q56 -2 {52.0 + 8.0 * (clock * 1.5).sin()} -36")
  shape(pen, fur, "M-28 0 C-38 -34 -18 -56 -14 -66 H14 C18 -56 38 -34 28 0 Z")
  oval(pen, 0xf3ecdc, 0.0, -42.0, 8.0, 14.0)
  oval(pen, fur, 0.0, -72.0, 23.0, 19.0)
  mirrored(pen, () => {
    shape(pen, fur, "M6 -88 L22 -103 L23 -76 Z")
    oval(pen, 0xd9d24a, 9.0, -74.0, 4.8, 3.8)
    oval(pen, fur, 9.0, -74.0, 1.2, 3.6)
    line(pen, 0xf3ecdc, 0.8, "M8 -65 L32 -68 M8 -63 L31 -60")
  })
}

pub fn paint_curtains(pen: Pen, decor: Decor) {
  cloth = darker(decor.cloth, 0.3)
  placed(pen, width / 2.0, 0.0, () => mirrored(pen, () => {
    shape(pen, cloth, "M480 0 H385 C392 150 430 290 456 350 C436 420 430 490 432 560 H480 Z")
    line(
      pen,
      darker(cloth, 0.35),
      4.0,
      "M412 0 C416 150 445 290 464 350 C452 420 448 490 450 560 M446 0 C448 150 462 290 473 350 L470 560",
      opacity: 0.6,
    )
    line(pen, mix(cloth, 0xffffff, 0.55), 8.0, "M455 350 Q468 358 482 348")
  }))
}
