// Points and directions. As on a canvas, y grows downward. Angles go clockwise from straight up.
import math { pi, tau }

pub data Vector { x: F64 = 0.0, y: F64 = 0.0 }
pub Vector is vector

pub fn Vector.length(self) -> F64 { (@x * @x + @y * @y).sqrt() }
pub fn Vector.distance_to(self, other: Vector) -> F64 { (other - self).length() }
pub fn Vector.angle(self) -> F64 { @x.atan2(-@y) }

// The same length, a quarter turn clockwise.
pub fn Vector.turned(self) -> Vector { Vector { x: -@y, y: @x } }

pub fn Vector.toward(self, other: Vector, share: F64) -> Vector { self + (other - self) * share }

// How far it is to the nearest point on the line between two others.
pub fn Vector.distance_to_line(self, from: Vector, to: Vector) -> F64 {
  (span, offset) = (to - from, self - from)
  share = (span.x * offset.x + span.y * offset.y) / max(span.x * span.x + span.y * span.y, 0.001)
  @distance_to(from.toward(to, share.clamp(0.0, 1.0)))
}

pub fn Vector.at_most(self, limit: F64) -> Vector {
  length = @length()
  if length > limit { self * (limit / length) } else { self }
}

pub fn heading(angle: F64) -> Vector { Vector { x: angle.sin(), y: -angle.cos() } }

// The shortest turn from one angle to another.
pub fn turn_between(from: F64, to: F64) -> F64 { (to - from + pi).floor_mod(tau) - pi }

expect heading(pi / 2.0).distance_to(Vector { x: 1.0 }) < 0.001
expect heading(1.0).turned().angle().is_near(1.0 + pi / 2.0, 0.001)
expect turn_between(3.0, -3.0).is_near(tau - 6.0, 0.001)
expect Vector { x: 3.0, y: 4.0 }.distance_to_line(Vector {}, Vector { x: 9.0 }).is_near(4.0, 0.001)
expect Vector { x: -3.0, y: 4.0 }.distance_to_line(Vector {}, Vector { x: 9.0 }).is_near(5.0, 0.001)
