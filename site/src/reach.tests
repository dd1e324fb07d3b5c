import ./picture/outline { ribs_per_cell }
import ./rules/settings { Settings }

fn pair() -> Lot {
  var row = Lot()
  for seed in 0..2 { row.add(Settings { fan: 100 }, seed) }
  for _ in 0..900 { _ = row.tick() }
  row
}

test "a finger finds the fan, the name plate, or nothing" {
  row = pair()
  expect target_at(row, Vector { x: 240.0, y: 30.0 }) == Target { seat: 1, part: :fan }
  expect target_at(row, Vector { x: -40.0, y: 100.0 }) == Target { seat: 0, part: :plate }
  expect target_at(row, Vector { x: 115.0, y: 30.0 }) is none
  expect target_at(row, Vector { y: -600.0 }) is none
}

test "a finger finds the neck that it's on, and the vent if it's on one" {
  row = pair()
  body = row.dancers[1].body
  expect target_at(row, lot.position(1) + body.root(12))
    == Target { seat: 1, part: :fabric(12, none) }
  expect target_at(row, lot.position(1) + body.tip(21))?.part == :fabric(21, none)
  for vent in Vent.all {
    expect target_at(row, lot.position(1) + body.middle(vent.cell))?.part is some(:fabric(_, found))
      and found == vent
  }
}

test "a finger on the chest button of a fallen dancer finds that button" {
  var row = Lot()
  for seed in 0..2 { row.add(Settings { fan: 0 }, seed) }
  for _ in 0..600 { _ = row.tick() }
  seat = each(0, 1)
  target = target_at(row, lot.position(seat) + row.dancers[seat].body.middle(Vent.chest.cell))
  expect target?.seat == seat
  expect target?.part is some(:fabric(_, vent)) and vent == :chest
}

data Button { seat: Int, vent: Vent, at: Vector }

// Where the picture puts each button.
fn buttons(row: Lot) -> List<Button> {
  var all = List<Button>()
  for seat, dancer in row.dancers {
    spine = outline.spine(dancer)
    for vent in Vent.all {
      rib = spine[vent.cell * ribs_per_cell + ribs_per_cell / 2]
      all.push(Button { seat, vent, at: lot.position(seat) + rib.middle })
    }
  }

  all
}

test "however the dancers stand or lie, a finger on a button finds it, unless another overlaps it" (
  fans: [u8; 3],
  seed: u8,
) {
  set_time_limit(120s)
  var row = Lot()
  for seat, fan in fans { row.add(Settings { fan: fan % 6 * 15 }, seed + seat * 256) }
  for _ in 0..8 {
    for _ in 0..45 { _ = row.tick() }
    drawn = buttons(row)
    for button in drawn {
      if drawn.count(other => other.at.distance_to(button.at) < 16.0) > 1 { continue }
      target = target_at(row, button.at) else panic("there's nothing under the finger")

      // The fans are drawn in front.
      if target.part == :fan { continue }
      expect target.seat == button.seat
      expect target.part is :fabric(_, vent) and vent == button.vent
    }
  }
}
