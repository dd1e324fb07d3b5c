import ./air { firm }

fn run(edit tube: Tube, conditions: Conditions, ticks: Int) {
  for _ in 0..ticks { tube.tick(conditions) }
}

fn standing(settings: Settings = Settings {}) -> Tube {
  var tube = Tube()
  run(edit tube, Conditions { settings }, 1200)
  tube
}

test "as a tube fills, its fold visits every joint in turn, and then it's straight" {
  conditions = Conditions {
    settings: Settings { fan: each(60, 100) },
    is_puffing: each(false, true),
  }

  var tube = Tube(), visited: List<Int> = [1]
  for _ in 0..600 {
    tube.tick(conditions)
    if tube.fold is some(joint) and visited.last() != joint { visited.push(joint) }
  }

  expect visited == [1, 2, 3, 4, 5, 6, 7, 8, 9, 10, 11, 12, 13]
  expect tube.fold is none
}

test "a gust folds a standing tube where it strikes" {
  var tube = standing()
  tube.tick(Conditions { settings: Settings {}, gust: Gust { joint: 7, force: 5700 } })
  expect tube.fold == 7
}

test "with the fan off, a tube empties and lies down" {
  var tube = standing()
  run(edit tube, Conditions { settings: Settings { fan: 0 } }, 2400)
  expect tube.fold == 1
  expect tube.air.cells.all(amount => amount < firm / 4)
}

test "a weak fan can't push the fold up" { expect standing(Settings { fan: 25 }).fold == 1 }

test "a pinch makes the tube fold just above it, until it's let go" {
  var tube = standing()
  pinched = Conditions { settings: Settings {}, pinches: [Pinch { neck: 6, tightness: 100 }] }
  run(edit tube, pinched, 600)
  expect tube.fold == 7
  expect tube.air.cells[5] > 17_000
  run(edit tube, Conditions { settings: Settings {} }, 240)
  expect tube.fold is none
}

test "a loose pinch doesn't undo a tight one in the same place" {
  pinches: List<Pinch> = [Pinch { neck: 6, tightness: 100 }, Pinch { neck: 6, tightness: 10 }]
  expect standing().neck_widths(Conditions { settings: Settings {}, pinches })[6] == 0
}

test "each vent lets air out when it's open, and softens the tube" (vent: Vent) {
  shut = standing()
  open = standing(Settings { open_vents: [vent] })
  expect shut.air.let_out[vent.cell] == 0 and open.air.let_out[vent.cell] > firm
  expect open.air.cells.sum() < shut.air.cells.sum()
}

test "puffing up swells a tube" {
  var tube = standing()
  before = tube.air.cells.sum()
  run(edit tube, Conditions { settings: Settings {}, is_puffing: true }, 120)
  expect tube.air.cells.sum() > before * 3 / 2
}
