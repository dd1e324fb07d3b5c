// Finds what's under a finger.
import ./motion/lot { Lot }
import ./motion/vector { Vector }
import ./picture/fan
import ./rules/anatomy { Neck, Side, cell_count }
import ./rules/settings { Vent }
import ./rules/waves { Seat }

// These are generous, since the dancers won't keep still.
const fabric_reach = 62.0
const vent_reach = 30.0

pub type Part = fabric(neck: Neck, vent: Vent?) | fan | plate
pub data Target { seat: Seat, part: Part }

pub fn target_at(row: Lot, point: Vector) -> Target? {
  for seat in 0..row.dancers.size {
    if fixture_at(point - lot.position(seat)) is some(part) { return Target { seat, part } }
  }

  (seat, neck) = try nearest_neck(row, point)
  body = row.dancers[seat].body
  local = point - lot.position(seat)
  vent = Vent.all.first_where(vent => body.middle(vent.cell).distance_to(local) < vent_reach)
  Target { seat, part: :fabric(neck, vent) }
}

fn fixture_at(point: Vector) -> Part? {
  if is_within(point - fan.plate, fan.plate_half_width, fan.plate_half_height + 8.0) {
    return :plate
  }

  if is_within(point - fan.hub, fan.half_width, fan.half_width - 6.0) { :fan } else { none }
}

fn is_within(offset: Vector, half_width: F64, half_height: F64) -> Bool {
  offset.x.abs() <= half_width and offset.y.abs() <= half_height
}

fn nearest_neck(row: Lot, point: Vector) -> (Seat, Neck)? {
  var nearest: (Seat, Neck)? = none, distance = fabric_reach
  for seat, dancer in row.dancers {
    for neck in 1..cell_count {
      // The arms start inside the shoulders, where a finger means the spine.
      if Side.all.any(side => side.upper_arm == neck) { continue }
      gap = (lot.position(seat) + dancer.body.root(neck)).distance_to(point)
      if gap < distance {
        nearest = (seat, neck)
        distance = gap
      }
    }
  }

  nearest
}
