// Fits the row into the canvas, whatever the shape of the window.
import ../motion/lot { seat_width }
import ../motion/vector { Vector }

// How much of the lot has to show, beyond the end fans and above and below their mouths.
const side_margin = 125.0
const headroom = 515.0
const foreground = 128.0

// The title and the toolbar float over this many pixels at the top.
const header_pixels = 50.0

// `origin` is where the first fan's mouth is on the canvas, in CSS pixels.
pub data Camera { size: Vector, scale: F64, origin: Vector }

// The count of seats needn't be whole, so the camera can glide when a dancer comes or goes.
pub fn Camera.new(size: Vector, seats: F64) -> Camera {
  row_width = (seats - 1.0) * seat_width
  fit = min(
    size.x / (row_width + 2.0 * side_margin),
    (size.y - header_pixels) / (headroom + foreground),
  )
  scale = max(fit, 0.01)

  // A tall window has height to spare. Most of that goes to the sky.
  spare = size.y - header_pixels - (headroom + foreground) * scale
  origin = Vector {
    x: (size.x - row_width * scale) / 2.0,
    y: size.y - foreground * scale - spare * 0.15,
  }

  Camera { size, scale, origin }
}

pub fn Camera.to_lot(self, pixel: Vector) -> Vector { (pixel - @origin) / @scale }
pub fn Camera.to_pixel(self, point: Vector) -> Vector { @origin + point * @scale }

pub fn Camera.top_left(self) -> Vector { @to_lot(Vector {}) }
pub fn Camera.bottom_right(self) -> Vector { @to_lot(@size) }

test "the row is centered, and all of it shows" {
  (width, height) = each((1280.0, 620.0), (390.0, 500.0), (2500.0, 300.0))
  seats = each(1.0, 5.0, 7.0)
  camera = Camera(Vector { x: width, y: height }, seats)
  top_left = camera.to_pixel(Vector { x: -120.0, y: -510.0 })
  bottom_right = camera.to_pixel(Vector { x: (seats - 1.0) * 230.0 + 120.0, y: 120.0 })
  expect top_left.x >= 0.0 and top_left.y >= 50.0 and bottom_right.y <= height
  expect top_left.x.is_near(width - bottom_right.x, 0.001)
  expect camera.to_lot(top_left).distance_to(Vector { x: -120.0, y: -510.0 }) < 0.001
}
