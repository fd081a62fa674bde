// Hair is painted in two layers, one behind the shoulders and one over the forehead.
import browser
import math { pi }
import ../rules/look { Curl, Hair, Look }
import ./brush { Pen, disc, line, mirrored, shape }
import ./color { Color, darker, mix }

table youthful_color(hair: Hair) -> Color {
  :copper   => 0xcf5a22
  :flaxen   => 0xe8c468
  :chestnut => 0x70401f
  :black    => 0x262029
}

pub fn hair_color(look: Look) -> Color {
  if look.age == :old { 0xd6d4cf } else { youthful_color(look.features.hair) }
}

pub fn paint_back_hair(pen: Pen, look: Look) {
  if look.age == :baby or look.sex == :male { return }
  color = darker(hair_color(look), 0.16)
  match look.features.curl {
    :straight => shape(pen, color, "M-46 -12 C-48 -72 48 -72 46 -12 L50 70 Q0 78 -50 70 Z")
    :wavy => mirrored(
      pen,
      () => shape(
        pen,
        color,
        "M-1 -58 C34 -59 50 -36 47 -14 C46 -2 60 6 55 20 C51 32 66 40 60 54 C56 66 44 74 -1 70 Z",
      ),
    )
    :curly => {
      disc(pen, color, 0.0, 4.0, 52.0)
      paint_curls(pen, color, 50.0, -0.95, 13, 16.0, 0.0)
    }
  }
}

pub fn paint_front_hair(pen: Pen, look: Look) {
  color = hair_color(look)
  shine = mix(color, 0xfff2d8, 0.35)
  match (look.features.curl, look.sex) {
    (:curly, _) => {
      paint_curls(pen, color, 41.0, 0.25, 8, 12.0, -8.0)
      paint_curls(pen, color, 27.0, 0.55, 4, 11.0, -14.0)
    }
    (:straight, :female) => {
      shape(
        pen,
        color,
        "M-43 24 C-56 -80 56 -80 43 24 L36 24 Q36 -8 31 -23 Q0 -28 -31 -23 Q-36 -8 -36 24 Z",
      )
      line(pen, shine, 1.6, "M-16 -46 L-20 -30 M-2 -48 L-3 -32 M13 -46 L16 -30", opacity: 0.6)
    }
    (:wavy, :female) => {
      shape(
        pen,
        color,
        "M-40 16 C-62 -30 -30 -60 0 -57 C36 -58 58 -26 41 16 C32 4 40 -10 28 -18 C18 -25 4 -20 -10 -37 C-16 -24 -30 -26 -33 -12 C-35 -2 -33 6 -40 16",
      )
      line(
        pen,
        shine,
        1.8,
        "M-2 -46 C10 -32 24 -38 35 -22 M-19 -44 C-24 -34 -34 -34 -39 -20",
        opacity: 0.6,
      )
    }
    (:straight, :male) => {
      shape(
        pen,
        color,
        "M-39 2 C-52 -72 52 -72 39 2 L35 0 L32 -22 Q4 -22 -17 -35 L-32 -22 L-35 0 Z",
      )
      line(pen, shine, 1.6, "M-12 -44 Q8 -34 28 -32", opacity: 0.6)
    }
    (:wavy, :male) => {
      shape(
        pen,
        color,
        "M-39 2 C-50 -20 -44 -36 -34 -42 C-32 -58 -16 -56 -8 -56 C4 -68 24 -60 27 -50 C46 -46 48 -18 39 2 L35 0 C36 -14 32 -26 24 -26 C14 -20 8 -32 -2 -28 C-14 -22 -18 -34 -27 -27 C-34 -22 -35 -10 -35 0 Z",
      )
      line(pen, shine, 1.8, "M-28 -38 C-18 -50 -10 -36 0 -44 C10 -52 18 -38 28 -38", opacity: 0.6)
    }
  }
}

// An arch of ringlets over the head, whose ends are `start` radians above the level.
fn paint_curls(
  pen: Pen,
  color: Color,
  radius: F64,
  start: F64,
  count: Int,
  size: F64,
  middle: F64,
) {
  for i in 0..count {
    angle = start + (pi - 2.0 * start) * F64(i) / F64(count - 1)
    (x, y) = (radius * 0.92 * angle.cos(), middle - radius * angle.sin())
    disc(pen, color, x, y, size)
    line(pen, mix(color, 0xfff2d8, 0.3), 1.5, "M{x - 5.0} {y + 1.0} a5 5 0 1 1 6 4", opacity: 0.6)
  }
}
