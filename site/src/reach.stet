// Finds what's under a finger.
import ./motion/body { Body }
import ./motion/dancer { Dancer }
import ./motion/lot { Lot }
import ./motion/vector { Vector }
import ./picture/camera { Camera }
import ./picture/fan
import ./picture/tackle
import ./picture/trimmings
import ./rules/anatomy { Neck }
import ./rules/rig { End, Place }
import ./rules/settings { Vent }
import ./rules/waves { Seat }
import ./tools { Tool }

// These are generous, since the dancers won't keep still.
const fabric_reach = 62.0
const vent_reach = 30.0

// A clip or a string can be missed by this much, however small the picture is.
const tackle_reach_pixels = 16.0

// Each tool finds its own kinds of part, and they all find fans and plates.
pub type Part =
  | fabric(neck: Neck, vent: Vent?)
  | joint(Place)
  | clip(Place)
  | end(End)
  | string(End)
  | fan
  | plate

pub data Target { seat: Seat, part: Part }

// What a finger would find with a tool.
pub fn target_at(tool: Tool, row: Lot, camera: Camera, point: Vector) -> Target? {
  found = bare_hand_target(row, point)
  if tool == :hand { return found }

  reach = tackle_reach_pixels / camera.scale

  // Clips and strings are drawn in front, but only hide the bit of a fan or a plate that they
  // cover.
  (beneath, limit): (Target?, F64) = match found {
    some(Target { seat, part: :fabric(_, _) }) => {
      (part, gap) = nearest_for(tool, row.dancers[seat], point - lot.position(seat))
      (some(Target { seat, part }), gap)
    }
    some(_) => (found, 0.0)
    none => (none, reach)
  }

  var nearest = beneath, least = min(limit, reach)
  for seat, dancer in row.dancers {
    for (part, gap) in tackle_for(tool, dancer, seat, camera, point - lot.position(seat)) {
      if gap < least {
        nearest = Target { seat, part }
        least = gap
      }
    }
  }

  nearest
}

// The part of a dancer that Clip or String would take, and how far off that is.
fn nearest_for(tool: Tool, dancer: Dancer, point: Vector) -> (Part, F64) {
  if tool == :string {
    end = End.all.min_by(end => gap_to(dancer.body, end.place, point)) else panic("there are ends")
    return (:end(end), gap_to(dancer.body, end.place, point))
  }

  place = nearest_place(dancer.body, point)
  part = if dancer.settings.rig.clips.has(place) { Part.clip(place) } else { :joint(place) }
  (part, gap_to(dancer.body, place, point))
}

// A dancer's clips for Clip, or its strings for String, and how far off each is.
fn tackle_for(
  tool: Tool,
  dancer: Dancer,
  seat: Seat,
  camera: Camera,
  point: Vector,
) -> List<(Part, F64)> {
  if tool == :string {
    End.all.filter_map(
      end => (Part.string(end), (try tackle.cord(dancer, end, seat, camera)).gap_to(point))
    )
  } else {
    dancer.settings.rig.clips.map(
      place => (Part.clip(place), tackle.pin(dancer.body, place, camera).gap_to(point))
    )
  }
}

fn gap_to(body: Body, place: Place, point: Vector) -> F64 {
  body.root(place.neck).distance_to(point)
}

fn nearest_place(body: Body, point: Vector) -> Place {
  Place.all.min_by(place => gap_to(body, place, point)) else panic("there are places")
}

fn bare_hand_target(row: Lot, point: Vector) -> Target? {
  for seat in 0..row.dancers.size {
    if fixture_at(point - lot.position(seat)) is some(part) { return Target { seat, part } }
  }

  var nearest: Target? = none, least = fabric_reach
  for seat, dancer in row.dancers {
    (part, gap) = nearest_part(dancer.body, point - lot.position(seat))
    if gap < least {
      nearest = Target { seat, part }
      least = gap
    }
  }

  nearest
}

fn fixture_at(point: Vector) -> Part? {
  if is_within(point - fan.plate, fan.plate_half_width, fan.plate_half_height + 8.0) {
    return :plate
  }

  if is_within(point - fan.hub, fan.half_width, fan.half_width - 6.0) { :fan } else { none }
}

fn is_within(offset: Vector, half_width: F64, half_height: F64) -> Bool {
  offset.x.abs() <= half_width and offset.y.abs() <= half_height
}

// What a finger would find on this body, and how far off that is. The distance to a button is from
// its rim, so a finger that's on one is nearer to it than to any dancer lying alongside.
fn nearest_part(body: Body, point: Vector) -> (Part, F64) {
  neck = nearest_place(body, point).neck
  vent =
    Vent.all.min_by(vent => body.middle(vent.cell).distance_to(point)) else panic("there are vents")
  to_vent = body.middle(vent.cell).distance_to(point)
  part = Part.fabric(neck, if to_vent < vent_reach { vent } else { none })
  (part, min(body.root(neck).distance_to(point), to_vent - trimmings.vent_radius))
}
