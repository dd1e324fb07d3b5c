// Where a dancer's clips and strings are in the picture, for drawing them and for tapping them.
// Positions are measured from the mouth of its fan.
import ../motion/body { Body, fan_height }
import ../motion/dancer { Dancer }
import ../motion/lot { seat_width }
import ../motion/tether
import ../motion/vector { Vector, heading, turn_between }
import ../rules/anatomy { cell_before }
import ../rules/rig { End, Place }
import ./camera { Camera }

// A clothespin's jaws reach this far past its joint, and its handles this far the other way.
pub const jaw_length = 18.0
pub const handle_length = 54.0
pub const pin_half_width = 9.0

pub const balloon_radius = 23.0
pub const peg_radius = 14.0

// A spot that's lower than this is pegged to the ground, and a higher one hangs from a balloon.
const highest_pegged = -150.0

// A peg keeps within this much of halfway between two fans.
const peg_room = 42.0

// Clips and strings stop shrinking at this scale, so that a finger can still hit them.
const least_scale = 0.45

pub fn zoom(camera: Camera) -> F64 { max(least_scale / camera.scale, 1.0) }

// `angle` is the way that its handles point.
pub data Pin { at: Vector, angle: F64, zoom: F64 }

// Those on neighboring joints stick out on opposite sides, so that they don't hide each other.
pub fn pin(body: Body, place: Place, camera: Camera) -> Pin {
  below = body.angle(cell_before(place.neck))
  along = below + turn_between(below, body.angle(place.neck)) / 2.0
  across = heading(along).turned() * (if place.neck % 2 == 1 { 1.0 } else { -1.0 })
  Pin { at: body.root(place.neck), angle: across.angle(), zoom: zoom(camera) }
}

// How far a point is from its edge, which is less than 0 on it.
pub fn Pin.gap_to(self, point: Vector) -> F64 {
  along = heading(@angle) * @zoom
  point.distance_to_line(@at - along * jaw_length, @at + along * handle_length)
    - pin_half_width * @zoom
}

// A cord runs from its end of the dancer, through the spot, to a balloon or a peg.
pub data Cord { knot: Vector, spot: Vector, anchor: Vector, is_pegged: Bool, zoom: F64 }

// Two balloons that share a spot both show.
table drift(end: End) -> Vector {
  :head        => Vector { x: 72.0, y: -52.0 }
  :left_wrist  => Vector { x: 22.0, y: -78.0 }
  :right_wrist => Vector { x: 44.0, y: -68.0 }
}

// The anchor stays in the picture, even if the spot is off its side.
pub fn cord(dancer: Dancer, end: End, seat: Int, camera: Camera) -> Cord? {
  spot = tether.point_of(try dancer.string(end))
  (size, outward) = (zoom(camera), if spot.x < 0.0 { -1.0 } else { 1.0 })
  is_pegged = spot.y > highest_pegged
  wanted = if is_pegged {
    x = spot.x + drift(end).x * outward
    halfway = ((x / seat_width).floor() + 0.5) * seat_width
    Vector { x: x.clamp(halfway - peg_room, halfway + peg_room), y: fan_height }
  } else {
    sway = 4.0 * (dancer.seconds * 1.3 + F64(Int(end))).sin()
    spot + Vector { x: drift(end).x * outward + sway, y: drift(end).y } * size
  }

  margin = (if is_pegged { peg_radius } else { balloon_radius }) * size
  (left, right) = (camera.top_left().x + margin, camera.bottom_right().x - margin)
  fan = lot.position(seat)
  Cord {
    knot: dancer.body.root(end.place.neck),
    spot,
    anchor: Vector { ..wanted, x: min(max(fan.x + wanted.x, left), right) - fan.x },
    is_pegged,
    zoom: size,
  }
}

pub fn Cord.gap_to(self, point: Vector) -> F64 {
  radius = if @is_pegged { peg_radius } else { balloon_radius }
  to_line = min(point.distance_to_line(@knot, @spot), point.distance_to_line(@spot, @anchor))
  min(to_line - 3.0 * @zoom, point.distance_to(@anchor) - radius * @zoom)
}
