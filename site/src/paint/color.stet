// A color is written as it is in CSS, so 0xff8800 is orange.
pub type Color = Int

fn channel(color: Color, shift: Int) -> Int { (color >> shift) & 0xff }

pub fn css(color: Color, opacity: F64 = 1.0) -> Text {
  "rgb({channel(color, 16)} {channel(color, 8)} {channel(color, 0)} / {opacity.clamp(0.0, 1.0).to_fixed(3)})"
}

pub fn mix(from: Color, to: Color, amount: F64) -> Color {
  var mixed = 0
  for shift in [16, 8, 0] {
    level = F64(channel(from, shift)) * (1.0 - amount) + F64(channel(to, shift)) * amount
    mixed = mixed * 256 + level.round().to_int_clamped(0, 255)
  }

  mixed
}

pub fn darker(color: Color, amount: F64) -> Color { mix(color, 0x2a1410, amount) }

expect css(0xff8800, opacity: 0.5) == "rgb(255 136 0 / 0.500)"
expect mix(0x000010, 0xff0030, 0.5) == 0x800020
