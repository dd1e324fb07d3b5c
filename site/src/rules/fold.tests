// A tube that has this pressure up to a joint, and is empty from there on.
fn filled(pressure: Int, up_to: Int = cell_count) -> [Int; cell_count] {
  var cells = [0; cell_count]
  for cell in 0..up_to { cells[cell] = pressure }
  cells
}

test "a firm tube stands, and an empty one folds at the fan" {
  expect next(none, filled(firm), none) is none
  expect next(none, filled(0), none) == 1
}

test "a joint needs less pressure the higher it is, since it has less to carry" {
  (joint, needed) = each((1, 3200), (7, 2000), (11, 1200), (13, 800))
  var cells = filled(firm)
  cells[joint - 1] = needed
  expect next(none, cells, none) is none
  cells[joint - 1] = needed - 1
  expect next(none, cells, none) == joint
}

test "a gust folds a soft tube where it strikes, but not a firm one" {
  gust = Gust { joint: 4, force: 4000 }
  expect next(none, filled(5000), none) is none
  expect next(none, filled(5000), gust) == 4
  expect next(none, filled(firm), gust) is none
}

test "a fold waits until the cell below it is swollen" {
  expect next(6, filled(8999, up_to: 6), none) == 6
  expect next(6, filled(9000, up_to: 6), none) == 7
}

test "a fold waits for the air above it to drain" { expect next(6, filled(firm), none) == 6 }

test "a fold at the top pops off" { expect next(crown, filled(firm, up_to: crown), none) is none }

test "a fold sinks when the air below it runs out" {
  expect next(9, filled(firm, up_to: 3), none) == 4
}
