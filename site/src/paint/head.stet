// Paints a head from a Look, so that the player is shown every feature that the moss goes by.
// The origin is between the eyes, and the face is about 80 units wide.
import browser
import ../rules/look { Eyes, Look, Nose }
import ../words/script { Mood }
import ./brush { Pen, disc, line, mirrored, oval, ring, shape }
import ./color { Color, darker, mix }
import ./hair { hair_color, paint_front_hair }

pub data Expression {
  mood: Mood = :calm,
  // How far the mouth is open, from 0 to 1.
  speech: F64 = 0.0,
  is_blinking: Bool = false,
  gaze_x: F64 = 0.0,
  gaze_y: F64 = 0.0,
}

const skin_tones: List<Color> = [0xf8dcc4, 0xefc4a0, 0xd9a377, 0xb47a4e, 0x8a5838]

pub fn skin_color(look: Look) -> Color { skin_tones[look.features.skin] }

table iris_color(eyes: Eyes) -> Color {
  :blue  => 0x3f8fd6
  :green => 0x3f9a55
  :hazel => 0xb08a2e
  :brown => 0x55301a
}

pub fn paint_head(pen: Pen, look: Look, expression: Expression) {
  if look.age == :baby { return paint_baby(pen, skin_color(look)) }
  skin = skin_color(look)
  mirrored(pen, () => oval(pen, darker(skin, 0.08), 38.0, 4.0, 7.0, 10.0))
  chin = if look.age == :child { 26.0 } else if look.sex == :male { 28.0 } else { 19.0 }
  shape(pen, skin, "M-38 -8 C-38 -56 38 -56 38 -8 C39 26 {chin} 47 0 47 C{-chin} 47 -39 26 -38 -8")
  mirrored(pen, () => paint_cheek(pen, look))
  for side in [-1.0, 1.0] { paint_eye(pen, look, expression, 16.0 * side) }
  mirrored(
    pen,
    () => line(
      pen,
      darker(hair_color(look), 0.3),
      if look.sex == :male { 3.4 } else { 2.4 },
      brow(expression.mood),
    ),
  )
  paint_nose(pen, look.features.nose, skin)
  paint_mouth(pen, look, expression)
  paint_front_hair(pen, look)
  if look.age == :old { paint_spectacles(pen) }
}

fn paint_cheek(pen: Pen, look: Look) {
  skin = skin_color(look)
  oval(pen, 0xe8604c, 24.0, 18.0, 9.0, 6.5, opacity: 0.2)
  if look.features.has_freckles {
    for (x, y) in [
      (14.0, 12.0), (20.0, 15.0), (26.0, 12.0), (17.0, 19.0), (24.0, 20.0), (30.0, 17.0),
    ] {
      disc(pen, darker(mix(skin, 0xa3481c, 0.6), 0.3), x, y, 1.35)
    }
  }

  if look.age == :old {
    line(pen, darker(skin, 0.3), 1.1, "M13 22 Q19 28 18 35 M0 -24 Q8 -25 15 -23", opacity: 0.6)
  }
}

fn paint_eye(pen: Pen, look: Look, expression: Expression, x: F64) {
  lash = 0x2e1c14
  if expression.is_blinking { return line(pen, lash, 1.8, "M{x - 8.0} 0 q8 5 16 0") }
  oval(pen, 0xfffaf0, x, 0.0, 8.2, 6.6)
  (across, down) = (x + 2.4 * expression.gaze_x, 1.2 * expression.gaze_y)
  disc(pen, iris_color(look.features.eyes), across, down, 5.6)
  disc(pen, 0x1c120e, across, down, 2.4)
  disc(pen, 0xffffff, across - 1.8, down - 2.0, 1.3)
  line(
    pen,
    lash,
    if look.sex == :female { 2.2 } else { 1.5 },
    "M{x - 8.6} -0.5 C{x - 6.0} -8 {x + 6.0} -8 {x + 8.6} -0.5",
  )
}

table brow(mood: Mood) -> Str {
  :calm    => "M9 -13 Q17 -17 25 -13"
  :glad    => "M9 -15 Q17 -20 25 -14"
  :sad     => "M8 -17 Q16 -13 26 -10"
  :worried => "M8 -18 Q15 -15 25 -14"
  :cross   => "M7 -9 Q16 -13 26 -17"
}

fn paint_nose(pen: Pen, nose: Nose, skin: Color) {
  shade = darker(mix(skin, 0xc0502e, 0.3), 0.25)
  match nose {
    :button => {
      oval(pen, shade, 0.0, 14.0, 4.6, 3.8, opacity: 0.75)
      disc(pen, 0xffffff, -1.2, 12.8, 1.2, opacity: 0.5)
    }
    :long => {
      shape(pen, shade, "M1 -5 L8 19 Q2 23 -3 21 Z", opacity: 0.4)
      line(pen, shade, 2.0, "M1 -5 L8 19 Q2 23 -3 21")
    }
    :broad => {
      oval(pen, shade, 0.0, 15.0, 9.5, 5.5, opacity: 0.3)
      line(pen, shade, 2.0, "M-8 11 Q-13 18 -6 19 Q0 23 6 19 Q13 18 8 11")
    }
  }
}

table smile(mood: Mood) -> F64 {
  :glad    => 9.0
  :calm    => 4.0
  :worried => -1.5
  :cross   => -4.0
  :sad     => -5.0
}

fn paint_mouth(pen: Pen, look: Look, expression: Expression) {
  curve = smile(expression.mood)
  y = 31.5 - curve * 0.35
  outline = "M-10 {y} Q0 {y + curve - 4.0 * expression.speech} 10 {y} Q0 {y + curve + 10.0 * expression.speech} -10 {y}"
  is_woman = look.sex == :female and look.age != :child
  shape(pen, 0x5a1f1c, outline)
  line(
    pen,
    darker(mix(skin_color(look), 0xb5302c, if is_woman { 0.8 } else { 0.45 }), 0.25),
    2.4,
    outline,
  )
}

fn paint_spectacles(pen: Pen) {
  mirrored(pen, () => {
    ring(pen, 0x6b5636, 16.5, 0.0, 12.5, 1.4)
    line(pen, 0x6b5636, 1.4, "M0 -3 L4 -2 M29 -2 L38 -4")
  })
}

// Nothing shows under the shawl that would tell one baby from another.
fn paint_baby(pen: Pen, skin: Color) {
  disc(pen, 0xf3ecdc, 0.0, 2.0, 50.0)
  ring(pen, 0xd9cdb2, 0.0, 4.0, 39.0, 5.0)
  oval(pen, skin, 0.0, 6.0, 36.0, 35.0)
  mirrored(pen, () => {
    line(pen, 0x4a2c20, 2.2, "M8 4 q7 6 14 0")
    oval(pen, 0xe8604c, 22.0, 18.0, 8.0, 6.0, opacity: 0.3)
  })

  oval(pen, darker(skin, 0.18), 0.0, 14.0, 3.5, 2.5)
  oval(pen, 0xb5484a, 0.0, 26.0, 4.0, 3.0)
}
