// A few strokes that everything else is painted with. Outlines are written as SVG paths.
import browser
import math { tau }
import ./color { Color, css }

pub type Pen = CanvasRenderingContext2D

// The picture is painted in these units, whatever its size on the screen.
pub const width = 960.0
pub const height = 600.0

pub fn shape(pen: Pen, color: Color, outline: Str, opacity: F64 = 1.0) {
  pen.fill_style = css(color, opacity: opacity)
  pen.fill(Path2D(outline), :nonzero)
}

pub fn line(pen: Pen, color: Color, thickness: F64, outline: Str, opacity: F64 = 1.0) {
  pen.stroke_style = css(color, opacity: opacity)
  pen.line_width = thickness
  pen.line_cap = :round
  pen.line_join = :round
  pen.stroke(Path2D(outline))
}

pub fn oval(pen: Pen, color: Color, x: F64, y: F64, across: F64, down: F64, opacity: F64 = 1.0) {
  pen.fill_style = css(color, opacity: opacity)
  pen.begin_path()
  pen.ellipse(x, y, across, down, 0, 0, tau)
  pen.fill()
}

pub fn disc(pen: Pen, color: Color, x: F64, y: F64, radius: F64, opacity: F64 = 1.0) {
  oval(pen, color, x, y, radius, radius, opacity: opacity)
}

pub fn ring(
  pen: Pen,
  color: Color,
  x: F64,
  y: F64,
  radius: F64,
  thickness: F64,
  opacity: F64 = 1.0,
) {
  pen.stroke_style = css(color, opacity: opacity)
  pen.line_width = thickness
  pen.begin_path()
  pen.arc(x, y, radius, 0, tau)
  pen.stroke()
}

pub fn slab(pen: Pen, color: Color, x: F64, y: F64, across: F64, down: F64, opacity: F64 = 1.0) {
  pen.fill_style = css(color, opacity: opacity)
  pen.fill_rect(x, y, across, down)
}

// A slab that fades from one color at its top to another at its bottom.
pub fn wash(pen: Pen, top: Color, bottom: Color, x: F64, y: F64, across: F64, down: F64) {
  fade = pen.create_linear_gradient(0, y, 0, y + down)
  fade.add_color_stop(0, css(top))
  fade.add_color_stop(1, css(bottom))
  pen.fill_style = fade
  pen.fill_rect(x, y, across, down)
}

pub fn glow(pen: Pen, color: Color, x: F64, y: F64, radius: F64, opacity: F64) {
  fade = pen.create_radial_gradient(x, y, 0, x, y, radius)
  fade.add_color_stop(0, css(color, opacity: opacity))
  fade.add_color_stop(0.45, css(color, opacity: opacity * 0.35))
  fade.add_color_stop(1, css(color, opacity: 0.0))
  pen.fill_style = fade
  pen.fill_rect(x - radius, y - radius, 2.0 * radius, 2.0 * radius)
}

// Paints something about its own origin, and then puts the pen back as it was.
pub fn placed(pen: Pen, x: F64, y: F64, paint: fn(), scale: F64 = 1.0, turn: F64 = 0.0) {
  pen.save()
  pen.translate(x, y)
  pen.rotate(turn)
  pen.scale(scale, scale)
  paint()
  pen.restore()
}

// Paints a right half, and then its reflection.
pub fn mirrored(pen: Pen, paint: fn()) {
  paint()
  pen.save()
  pen.scale(-1, 1)
  paint()
  pen.restore()
}

// A number from 0 to 1 that looks random, but is the same in every frame.
pub fn scatter(index: Int, salt: Int) -> F64 {
  fraction((F64(index) * 127.1 + F64(salt) * 311.7).sin() * 43758.5453)
}

pub fn fraction(x: F64) -> F64 { x - x.floor() }

pub fn between(from: F64, to: F64, amount: F64) -> F64 { from + (to - from) * amount }

// Goes from 0 to 1 as its input does, but starts and stops gently.
pub fn eased(amount: F64) -> F64 {
  t = amount.clamp(0.0, 1.0)
  t * t * (3.0 - 2.0 * t)
}
