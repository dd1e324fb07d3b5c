// Finds what's under a finger.
import ./motion/body { Body }
import ./motion/lot { Lot }
import ./motion/vector { Vector }
import ./picture/fan
import ./picture/trimmings
import ./rules/anatomy { Neck, Side, cell_count }
import ./rules/settings { Vent }
import ./rules/waves { Seat }

// These are generous, since the dancers won't keep still.
const fabric_reach = 62.0
const vent_reach = 30.0

// The arms start inside the shoulders, where a finger means the spine.
const necks: List<Neck> = List
  .filled_by(cell_count - 1, index => Neck(index + 1))
  .filter(neck => Side.all.all(side => side.upper_arm != neck))

pub type Part = fabric(neck: Neck, vent: Vent?) | fan | plate
pub data Target { seat: Seat, part: Part }

pub fn target_at(row: Lot, point: Vector) -> Target? {
  for seat in 0..row.dancers.size {
    if fixture_at(point - lot.position(seat)) is some(part) { return Target { seat, part } }
  }

  var nearest: Target? = none, least = fabric_reach
  for seat, dancer in row.dancers {
    (part, gap) = nearest_part(dancer.body, point - lot.position(seat))
    if gap < least {
      nearest = Target { seat, part }
      least = gap
    }
  }

  nearest
}

fn fixture_at(point: Vector) -> Part? {
  if is_within(point - fan.plate, fan.plate_half_width, fan.plate_half_height + 8.0) {
    return :plate
  }

  if is_within(point - fan.hub, fan.half_width, fan.half_width - 6.0) { :fan } else { none }
}

fn is_within(offset: Vector, half_width: F64, half_height: F64) -> Bool {
  offset.x.abs() <= half_width and offset.y.abs() <= half_height
}

// What a finger would find on this body, and how far off that is. The distance to a button is from
// its rim, so a finger that's on one is nearer to it than to any dancer lying alongside.
fn nearest_part(body: Body, point: Vector) -> (Part, F64) {
  neck = necks.min_by(neck => body.root(neck).distance_to(point)) else panic("there are necks")
  vent =
    Vent.all.min_by(vent => body.middle(vent.cell).distance_to(point)) else panic("there are vents")
  to_vent = body.middle(vent.cell).distance_to(point)
  part = Part.fabric(neck, if to_vent < vent_reach { vent } else { none })
  (part, min(body.root(neck).distance_to(point), to_vent - trimmings.vent_radius))
}
