// Draws a dancer's clothespins and cords. Each is pale with a dark edge, so it shows on any sky.
import browser
import math { tau }
import ../cast { Color }
import ../motion/dancer { Dancer }
import ../motion/vector { Vector }
import ../rules/rig { End }
import ./camera { Camera }
import ./pen { Pen, disc, ink, line, oval, placed, polygon, slab, stroke }
import ./tackle { Cord, Pin, balloon_radius, handle_length, jaw_length, pin_half_width }

const wood = "#f3cf8e"
const twine = "#fff8e1"
const steel = "#c5ccdc"

pub fn draw(pen: Pen, camera: Camera, dancer: Dancer, seat: Int, color: Color) {
  for end in End.all {
    if tackle.cord(dancer, end, seat, camera) is some(cord) { draw_cord(pen, cord, color) }
  }

  for place in dancer.settings.rig.clips { draw_pin(pen, tackle.pin(dancer.body, place, camera)) }
}

// A ring round the place that the person is working on, in a color that no dancer wears.
pub fn draw_mark(pen: Pen, camera: Camera, at: Vector) {
  zoomed(pen, at, 0.0, tackle.zoom(camera), () => {
    pen.begin_path()
    pen.arc(0, 0, 26, 0, tau)
    stroke(pen, ink, 8.0)
    stroke(pen, "#00f0ff", 4.5)
  })
}

fn zoomed(pen: Pen, at: Vector, angle: F64, zoom: F64, paint: fn()) {
  placed(pen, at, angle, () => {
    pen.scale(zoom, zoom)
    paint()
  })
}

// Two wooden halves meet at the jaws, and part at the handles, with a spring between them.
fn draw_pin(pen: Pen, pin: Pin) {
  half = [
    (0.0, jaw_length), (5.0, jaw_length), (pin_half_width, 6.0), (pin_half_width, -20.0),
    (pin_half_width + 2.5, -handle_length), (5.5, -handle_length), (0.0, -20.0),
  ]

  zoomed(pen, pin.at, pin.angle, pin.zoom, () => {
    for side in [-1.0, 1.0] {
      polygon(pen, half.map(((x, y)) => Vector { x: x * side, y }), wood)
      pen.close_path()
      stroke(pen, ink, 2.0)
    }

    slab(pen, -pin_half_width - 1.0, -9.0, 2.0 * pin_half_width + 2.0, 3.5, steel, corner: 1.5)
    stroke(pen, ink, 1.0)
    disc(pen, 0.0, -20.0, 4.5, steel)
    stroke(pen, ink, 1.5)
  })
}

fn draw_cord(pen: Pen, cord: Cord, color: Color) {
  // A balloon is tied by its neck, and a peg just under its head.
  hitch = Vector { y: if cord.is_pegged { -6.0 } else { balloon_radius + 7.0 } }
  line(pen, [cord.knot, cord.spot, cord.anchor + hitch * cord.zoom], ink, 6.0 * cord.zoom)
  stroke(pen, twine, 3.2 * cord.zoom)
  zoomed(pen, cord.knot, 0.0, cord.zoom, () => {
    for x in [-7.0, 7.0] {
      oval(pen, x, 0.0, 7.0, 4.5, twine)
      stroke(pen, ink, 1.6)
    }

    disc(pen, 0.0, 0.0, 4.0, twine)
    stroke(pen, ink, 1.6)
  })

  zoomed(pen, cord.anchor, 0.0, cord.zoom, () => {
    if cord.is_pegged { draw_peg(pen, color) } else { draw_balloon(pen, color) }
  })
}

fn draw_balloon(pen: Pen, color: Color) {
  neck = [(0.0, 0.0), (5.0, 9.0), (-5.0, 9.0), (0.0, 0.0)]
  polygon(pen, neck.map(((x, y)) => Vector { x, y: y + balloon_radius }), color.dark)
  stroke(pen, ink, 1.6)
  oval(pen, 0.0, 0.0, balloon_radius - 2.0, balloon_radius + 2.0, color.swatch)
  stroke(pen, ink, 5.0)
  stroke(pen, twine, 2.0)
  oval(pen, -8.0, -10.0, 4.0, 7.0, color.light)
}

fn draw_peg(pen: Pen, color: Color) {
  oval(pen, 0.0, 15.0, 15.0, 4.5, "rgb(0 0 0 / 0.4)")
  slab(pen, -6.0, -14.0, 12.0, 29.0, wood, corner: 2.0)
  stroke(pen, ink, 2.0)
  slab(pen, -7.5, -7.5, 15.0, 4.5, twine, corner: 2.0)
  stroke(pen, ink, 1.4)
  slab(pen, -11.0, -20.0, 22.0, 9.0, color.swatch, corner: 3.5)
  stroke(pen, ink, 2.0)
}
