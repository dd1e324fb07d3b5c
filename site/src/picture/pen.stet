// Shapes that the rest of the picture is made of.
import browser
import math { tau }
import ../motion/vector { Vector }

pub type Pen = CanvasRenderingContext2D

pub const ink = "#1d1b2e"

const typeface = "ui-rounded, \"Arial Rounded MT Bold\", \"Trebuchet MS\", system-ui, sans-serif"

pub fn trace(pen: Pen, points: [Vector]) {
  pen.begin_path()
  for point in points { pen.line_to(point.x, point.y) }
}

pub fn polygon(pen: Pen, points: [Vector], color: Str) {
  trace(pen, points)
  pen.fill_style = color
  pen.fill()
}

pub fn line(pen: Pen, points: [Vector], color: Str, width: F64) {
  trace(pen, points)
  stroke(pen, color, width)
}

// Draws along the path that's been traced.
pub fn stroke(pen: Pen, color: Str, width: F64) {
  pen.stroke_style = color
  pen.line_width = width
  pen.stroke()
}

pub fn oval(pen: Pen, x: F64, y: F64, half_width: F64, half_height: F64, color: Str) {
  pen.begin_path()
  pen.ellipse(x, y, half_width, half_height, 0, 0, tau)
  pen.fill_style = color
  pen.fill()
}

pub fn disc(pen: Pen, x: F64, y: F64, radius: F64, color: Str) {
  oval(pen, x, y, radius, radius, color)
}

pub fn slab(pen: Pen, x: F64, y: F64, width: F64, height: F64, color: Str, corner: F64 = 0.0) {
  pen.begin_path()
  pen.round_rect(x, y, width, height, corner)
  pen.fill_style = color
  pen.fill()
}

pub fn set_font(pen: Pen, size: F64) { pen.font = "800 {size}px {typeface}" }

// Writes bold text that's centered on a point, and squeezed if it's too wide.
pub fn letter(pen: Pen, text: Str, x: F64, y: F64, size: F64, color: Str, widest: F64 = 1000.0) {
  set_font(pen, size)
  pen.text_align = :center
  pen.text_baseline = :middle
  pen.fill_style = color
  pen.fill_text(text, x, y, widest)
}

// Draws with the origin moved to a point, and turned by an angle.
pub fn placed(pen: Pen, at: Vector, angle: F64, draw: fn()) {
  pen.save()
  pen.translate(at.x, at.y)
  pen.rotate(angle)
  draw()
  pen.restore()
}
