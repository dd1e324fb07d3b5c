import ./picture/outline { ribs_per_cell }
import ./motion/vector { heading }
import ./rules/rig { Rig, Spot }
import ./rules/settings { Settings }

fn pair() -> Lot {
  var row = Lot()
  for seed in 0..2 { row.add(Settings { fan: 100 }, seed) }
  for _ in 0..900 { _ = row.tick() }
  row
}

test "a finger finds the fan, the name plate, or nothing" {
  row = pair()
  expect bare_hand_target(row, Vector { x: 240.0, y: 30.0 }) == Target { seat: 1, part: :fan }
  expect bare_hand_target(row, Vector { x: -40.0, y: 100.0 }) == Target { seat: 0, part: :plate }
  expect bare_hand_target(row, Vector { x: 115.0, y: 30.0 }) is none
  expect bare_hand_target(row, Vector { y: -600.0 }) is none
}

test "a finger finds the neck that it's on, and the vent if it's on one" {
  row = pair()
  body = row.dancers[1].body
  expect bare_hand_target(row, lot.position(1) + body.root(12))
    == Target { seat: 1, part: :fabric(12, none) }
  expect bare_hand_target(row, lot.position(1) + body.tip(21))?.part == :fabric(21, none)
  for vent in Vent.all {
    expect bare_hand_target(row, lot.position(1) + body.middle(vent.cell))?.part
        is some(:fabric(_, found))
      and found == vent
  }
}

test "a finger on the chest button of a fallen dancer finds that button" {
  var row = Lot()
  for seed in 0..2 { row.add(Settings { fan: 0 }, seed) }
  for _ in 0..600 { _ = row.tick() }
  seat = each(0, 1)
  target =
    bare_hand_target(row, lot.position(seat) + row.dancers[seat].body.middle(Vent.chest.cell))
  expect target?.seat == seat
  expect target?.part is some(:fabric(_, vent)) and vent == :chest
}

data Button { seat: Int, vent: Vent, at: Vector }

// Where the picture puts each button.
fn buttons(row: Lot) -> List<Button> {
  var all = List<Button>()
  for seat, dancer in row.dancers {
    spine = outline.spine(dancer)
    for vent in Vent.all {
      rib = spine[vent.cell * ribs_per_cell + ribs_per_cell / 2]
      all.push(Button { seat, vent, at: lot.position(seat) + rib.middle })
    }
  }

  all
}

test "however the dancers stand or lie, a finger on a button finds it, unless another overlaps it" (
  fans: [u8; 3],
  seed: u8,
) {
  set_time_limit(120s)
  var row = Lot()
  for seat, fan in fans { row.add(Settings { fan: fan % 6 * 15 }, seed + seat * 256) }
  for _ in 0..8 {
    for _ in 0..45 { _ = row.tick() }
    drawn = buttons(row)
    for button in drawn {
      if drawn.count(other => other.at.distance_to(button.at) < 16.0) > 1 { continue }
      target = bare_hand_target(row, button.at) else panic("there's nothing under the finger")

      // The fans are drawn in front.
      if target.part == :fan { continue }
      expect target.seat == button.seat
      expect target.part is :fabric(_, vent) and vent == button.vent
    }
  }
}

// A phone, with three dancers and with seven.
const phones = [
  Camera(Vector { x: 390.0, y: 488.0 }, 3.0),
  Camera(Vector { x: 390.0, y: 488.0 }, 7.0),
]

// The second dancer, standing as it was when the rig went on.
fn rigged_pair(rig: Rig) -> Lot {
  var row = pair()
  row.adjust(1, Settings { fan: 100, rig })
  row
}

fn part_for(tool: Tool, row: Lot, camera: Camera, point: Vector) -> Part? {
  target_at(tool, row, camera, lot.position(1) + point)?.part
}

test "Clip finds each joint, even next to a clip, and finds a clip by its joint or its handles" {
  (camera, clipped) = (each(phones), each(Place.all))
  row = rigged_pair(Rig { clips: [clipped] })
  body = row.dancers[1].body
  pin = tackle.pin(body, clipped, camera)
  for place in Place.all {
    // The clip is in front of any joint that it covers.
    expected = if pin.gap_to(body.root(place.neck)) < 0.0 {
      Part.clip(clipped)
    } else {
      :joint(place)
    }

    expect part_for(:clip, row, camera, body.root(place.neck)) == expected
    if (place.neck - clipped.neck).abs() == 1 and place.neck <= 13 and clipped.neck <= 13 {
      expect expected == :joint(place)
    }
  }

  for along in [0.0, 25.0, 50.0] {
    expect part_for(:clip, row, camera, pin.at + heading(pin.angle) * (along * pin.zoom))
      == :clip(clipped)
  }
}

test "on a phone, a finger that misses a clip's handle or a balloon by twelve pixels still finds it" {
  camera = each(phones)
  row = rigged_pair(Rig { clips: [:thigh], strings: [Spot { x: 0, y: -364 }, none, none] })
  pin = tackle.pin(row.dancers[1].body, :thigh, camera)
  cord = tackle.cord(row.dancers[1], :head, 1, camera) else panic("there's no cord")
  miss = heading(F64(each(0..8)) * 0.785) * (12.0 / camera.scale)
  expect part_for(:clip, row, camera, pin.at + heading(pin.angle) * (50.0 * pin.zoom) + miss)
    == :clip(:thigh)
  expect part_for(:string, row, camera, cord.anchor + miss) == :string(:head)
  expect part_for(:hand, row, camera, cord.anchor) is not some(:string(_))
}

test "String takes the nearest of the head and the wrists, or its string if it has one" (end: End) {
  at = pair().dancers[1].body.root(end.place.neck)
  expect part_for(:string, pair(), phones[0], at + Vector { y: 15.0 }) == :end(end)
  var rig = Rig {}
  rig.set_string(end, Spot { x: 0, y: -364 })
  expect part_for(:string, rigged_pair(rig), phones[0], at) == :string(end)
}
