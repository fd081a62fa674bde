// What the moss senses while it's dry: the season's light, its weather, and footsteps in the dark.
import browser
import ../words/script { Season }
import ./brush { Pen, disc, fraction, glow, height, oval, placed, ring, scatter, wash, width }
import ./color { Color, css, mix }

pub table dusk(season: Season) -> Color {
  :spring => 0x35574d
  :summer => 0x635430
  :autumn => 0x5e3830
  :winter => 0x34466a
}

pub fn paint_dark(pen: Pen, tint: Color, clock: F64) {
  wash(pen, mix(tint, 0x08080c, 0.72), tint, 0.0, 0.0, width, height)
  glow(pen, mix(tint, 0xffe9b8, 0.6), 480.0, 470.0, 470.0, 0.4)
  paint_sunbeams(pen, clock)
  for i in 0..16 {
    x = width * scatter(i, 11) + 26.0 * (clock * 0.13 + F64(i)).sin()
    y = 470.0 * scatter(i, 12) + 14.0 * (clock * 0.17 + F64(i * 2)).cos()
    disc(pen, 0xffeec9, x, y, 16.0 + 44.0 * scatter(i, 13), opacity: 0.018 + 0.03 * scatter(i, 14))
  }
}

// The light through the panes swings slowly, and quickly when the years are going by.
fn paint_sunbeams(pen: Pen, clock: F64) {
  slant = 230.0 * (clock * 0.22 + 0.9).sin()
  fade = pen.create_linear_gradient(0, 0, 0, height)
  fade.add_color_stop(0, css(0xffeec9, opacity: 0.11))
  fade.add_color_stop(1, css(0xffeec9, opacity: 0.0))
  pen.fill_style = fade
  for pane in [-1.0, 0.0, 1.0] {
    (top, bottom) = (480.0 + 130.0 * pane - slant, 480.0 + 250.0 * pane + slant * 0.4)
    pen.fill(Path2D("M{top - 52.0} 0 h104 L{bottom + 100.0} {height} h-200 Z"), :nonzero)
  }
}

table Drift | color: Color | size: F64 | flatness: F64 | fall: F64 {
  petals    | 0xf6cfd8     | 5.0       | 0.55          | 0.035
  motes     | 0xffe9a8     | 2.2       | 1.0           | -0.012
  leaves    | 0xd98a3d     | 8.0       | 0.4           | 0.05
  flakes    | 0xf0f6ff     | 3.2       | 1.0           | 0.06
}

table drift_in(season: Season) -> Drift {
  :spring => :petals
  :summer => :motes
  :autumn => :leaves
  :winter => :flakes
}

pub fn paint_weather(pen: Pen, season: Season, clock: F64, strength: F64) {
  drift = drift_in(season)
  for i in 0..34 {
    nearness = 0.4 + 0.8 * scatter(i, 21)
    x = width * scatter(i, 22) + 30.0 * (clock * 0.5 * nearness + F64(i)).sin()
    y = fraction(scatter(i, 23) + clock * drift.fall * nearness) * (height + 40.0) - 20.0
    placed(
      pen,
      x,
      y,
      () => oval(
        pen,
        drift.color,
        0.0,
        0.0,
        drift.size,
        drift.size * drift.flatness,
        opacity: 0.45 * nearness * strength,
      ),
      scale: nearness,
      turn: clock * nearness + F64(i),
    )
  }
}

// Each person in the room is a tremor, to one side of the drop or the other.
pub fn paint_tremors(pen: Pen, people: Int, clock: F64, strength: F64) {
  places = [(255.0, 235.0), (715.0, 220.0), (105.0, 315.0), (860.0, 305.0), (120.0, 150.0)]
  for i in 0..people {
    (x, y) = places[i]
    glow(pen, 0xffdf9e, x, y, 46.0, 0.5 * strength)
    for wave in 0..3 {
      age = fraction(clock * 0.3 + F64(wave) / 3.0 + scatter(i, 31))
      ring(pen, 0xffdf9e, x, y, 8.0 + 66.0 * age, 1.5, opacity: 0.45 * (1.0 - age) * strength)
    }
  }
}
