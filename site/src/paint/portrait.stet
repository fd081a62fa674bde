// A head and shoulders, in a square of 120 units whose corner is the origin.
import browser
import ../rules/look { Look }
import ./brush { Pen, placed, shape, slab, wash }
import ./color { Color, darker }
import ./hair { paint_back_hair }
import ./head { Expression, paint_head, skin_color }

pub const portrait_size = 120.0

pub fn paint_portrait(pen: Pen, look: Look, ground: Color = 0x9db08a) {
  pen.save()
  pen.clip(Path2D("M0 0 H120 V120 H0 Z"), :nonzero)
  wash(pen, ground, darker(ground, 0.25), 0.0, 0.0, portrait_size, portrait_size)
  placed(
    pen,
    60.0,
    if look.age == :child { 68.0 } else { 60.0 },
    () => {
      paint_back_hair(pen, look)
      shape(
        pen,
        if look.age == :baby { 0xe6dcc6 } else { 0x4d5a5e },
        "M-62 90 Q-60 54 -14 52 H14 Q60 54 62 90 Z",
      )
      slab(pen, darker(skin_color(look), 0.14), -12.0, 30.0, 24.0, 22.0)
      paint_head(pen, look, Expression {})
    },
    scale: if look.age is :child | :baby { 0.76 } else { 0.88 },
  )
  pen.restore()
}
