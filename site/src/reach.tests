import ./rules/settings { Settings }

fn pair() -> Lot {
  var row = Lot()
  for seed in 0..2 { row.add(Settings { fan: 100 }, seed) }
  for _ in 0..900 { _ = row.tick() }
  row
}

test "a finger finds the fan, the name plate, or nothing" {
  row = pair()
  expect target_at(row, Vector { x: 240.0, y: 30.0 }) == Target { seat: 1, part: :fan }
  expect target_at(row, Vector { x: -40.0, y: 100.0 }) == Target { seat: 0, part: :plate }
  expect target_at(row, Vector { x: 115.0, y: 30.0 }) is none
  expect target_at(row, Vector { y: -600.0 }) is none
}

test "a finger finds the neck that it's on, and the vent if it's on one" {
  row = pair()
  body = row.dancers[1].body
  expect target_at(row, lot.position(1) + body.root(12))
    == Target { seat: 1, part: :fabric(12, none) }
  expect target_at(row, lot.position(1) + body.tip(21))?.part == :fabric(21, none)
  for vent in Vent.all {
    expect target_at(row, lot.position(1) + body.middle(vent.cell))?.part is some(:fabric(_, found))
      and found == vent
  }
}

test "a finger on the chest button of a fallen dancer finds that button" {
  var row = Lot()
  for seed in 0..2 { row.add(Settings { fan: 0 }, seed) }
  for _ in 0..600 { _ = row.tick() }
  seat = each(0, 1)
  target = target_at(row, lot.position(seat) + row.dancers[seat].body.middle(Vent.chest.cell))
  expect target?.seat == seat
  expect target?.part is some(:fabric(_, vent)) and vent == :chest
}
