// Where a string can be tied, given where a person wants it.
import ../rules/rig { Spot, ground, longest_reach }
import ./vector { Vector }

pub fn point_of(spot: Spot) -> Vector { Vector { x: F64(spot.x), y: F64(spot.y) } }

// The nearest spot that's in reach, and isn't underground.
pub fn spot_near(wanted: Vector) -> Spot {
  var point = wanted.at_most(F64(longest_reach))
  if point.y > F64(ground) {
    widest = F64(longest_reach * longest_reach - ground * ground).sqrt()
    point = Vector { x: wanted.x.clamp(-widest, widest), y: F64(ground) }
  }

  Spot { x: toward_fan(point.x), y: toward_fan(point.y) }
}

// Rounding the other way could put a spot back out of reach.
fn toward_fan(length: F64) -> Int { length.trunc().to_int() else panic("the point is in reach") }
