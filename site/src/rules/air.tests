import ./anatomy { Side, crown, shoulder, waist }

fn run(edit air: Air, valves: Valves, steps: Int) {
  for _ in 0..steps { air.flow(valves) }
}

fn open_at_the_crown() -> Valves {
  var valves = Valves { fan: 2 * firm }
  valves.holes[crown] = 100
  valves
}

test "a sealed tube fills to the fan's pressure, arms and all" {
  var air = Air()
  run(edit air, Valves { fan: firm }, 12_000)
  expect air.cells.all(amount => firm - 30 <= amount <= firm)
  expect air.let_out.sum() == 0
}

test "with the top open, the pressure falls all the way up" {
  var air = Air()
  run(edit air, open_at_the_crown(), 3000)
  expect every cell in 1..=crown { 0 < air.cells[cell] < air.cells[cell - 1] }
}

test "a full pinch empties what's above it, and swells what's below" {
  var air = Air(), valves = open_at_the_crown()
  run(edit air, valves, 3000)
  before = air.cells[waist - 1]
  valves.necks[waist] = 0
  run(edit air, valves, 6000)
  expect air.cells[waist - 1] > 2 * before
  expect air.cells[waist..].all(amount => amount < 20)
}

test "a pinch that's nearly full still lets air through" {
  var air = Air(), valves = open_at_the_crown()
  valves.necks[waist] = 1
  run(edit air, valves, 3000)
  expect air.let_out[crown] > firm
}

test "air between two pinches stays there" {
  var air = Air(), valves = open_at_the_crown()
  run(edit air, valves, 3000)
  trapped = air.cells[2..shoulder].sum()
  valves.necks[2] = 0
  valves.necks[shoulder] = 0
  run(edit air, valves, 3000)
  expect air.cells[2..shoulder].sum() == trapped
}

test "a pinched arm gets no air, and the other one does" {
  var air = Air(), valves = open_at_the_crown()
  valves.necks[Side.left.upper_arm] = 0
  run(edit air, valves, 3000)
  expect air.cells[Side.left.hand] == 0 and air.cells[Side.right.hand] > firm / 4
}
