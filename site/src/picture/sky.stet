// Draws the sky and the hills, by day or by night.
import browser
import ../motion/vector { Vector }
import ./camera { Camera }
import ./pen { Pen, disc, polygon, slab }

pub const horizon = -48.0

pub table Hour | zenith: Str | haze: Str | orb: Str | cloud: Str | far_hills: Str
    | near_hills: Str {
  day   | "#3aa5ee" | "#e2f5ff" | "#fff6c4" | "#ffffff" | "#a9d8e6" | "#8cc9ac"
  night | "#0b1038" | "#8a4580" | "#f4efd8" | "#3a3470" | "#472f6b" | "#2b2352"
}

// A number from 0 to 1 that looks random, and is the same in every frame.
pub fn scatter(index: Int, salt: F64) -> F64 {
  ((F64(index) * 12.9898 + salt * 78.233).sin() * 43758.5453).floor_mod(1.0)
}

// Calls `draw` with the index and the x of each thing that could show, in an endless evenly spaced
// row.
pub fn repeat(camera: Camera, spacing: F64, offset: F64, draw: fn(Int, F64)) {
  first = ((camera.top_left().x - offset) / spacing).floor().to_int_clamped(-1_000_000, 1_000_000)
  count = (camera.size.x / camera.scale / spacing).ceil().to_int_clamped(0, 500)
  for index in first..=first + count + 1 { draw(index, F64(index) * spacing + offset) }
}

pub fn draw(pen: Pen, camera: Camera, hour: Hour, seconds: F64) {
  (from, to) = (camera.top_left(), camera.bottom_right())
  shade = pen.create_linear_gradient(0, from.y, 0, horizon)
  shade.add_color_stop(0, hour.zenith)
  shade.add_color_stop(1, hour.haze)
  pen.fill_style = shade
  pen.fill_rect(from.x, from.y, to.x - from.x, to.y - from.y)
  if hour == :night { draw_stars(pen, from, to, seconds) }
  draw_orb(pen, Vector { x: from.x + (to.x - from.x) * 0.87, y: -390.0 }, hour.orb)
  repeat(camera, 470.0, seconds * 7.0, (index, x) => {
    y = -250.0 + scatter(index, 1.0) * (from.y + 400.0)
    draw_cloud(pen, x, y, 0.7 + 0.6 * scatter(index, 2.0), hour.cloud)
  })

  draw_hills(pen, camera, 120.0, 0.0, hour.far_hills)
  draw_hills(pen, camera, 60.0, 700.0, hour.near_hills)
}

fn draw_stars(pen: Pen, from: Vector, to: Vector, seconds: F64) {
  for star in 0..70 {
    x = from.x + scatter(star, 3.0) * (to.x - from.x)
    y = from.y + scatter(star, 4.0) * (-220.0 - from.y)
    disc(pen, x, y, 1.3 + 0.6 * (seconds * 2.0 + F64(star)).sin(), "rgb(255 255 255 / 0.8)")
  }
}

fn draw_orb(pen: Pen, at: Vector, color: Str) {
  pen.global_alpha = 0.14
  for radius in [82.0, 60.0] { disc(pen, at.x, at.y, radius, color) }
  pen.global_alpha = 1.0
  disc(pen, at.x, at.y, 40.0, color)
}

fn draw_cloud(pen: Pen, x: F64, y: F64, size: F64, color: Str) {
  slab(pen, x - 80.0 * size, y, 160.0 * size, 32.0 * size, color, corner: 16.0 * size)
  disc(pen, x - 25.0 * size, y, 30.0 * size, color)
  disc(pen, x + 22.0 * size, y + 6.0 * size, 23.0 * size, color)
}

fn draw_hills(pen: Pen, camera: Camera, height: F64, shift: F64, color: Str) {
  var ridge: List<Vector> = [Vector { x: camera.top_left().x, y: horizon }]
  repeat(camera, 40.0, 0.0, (_, x) => {
    roll = 0.3 * ((x + shift) / 210.0).sin() + 0.15 * ((x + shift) / 83.0).sin()
    ridge.push(Vector { x, y: horizon - height * (1.0 + roll) })
  })

  ridge.push(Vector { x: camera.bottom_right().x, y: horizon })
  polygon(pen, ridge, color)
}
