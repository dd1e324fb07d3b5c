const limp = [Pose {}; cell_count]
const upright = [Pose { firmness: 1.0 }; cell_count]

fn settled(poses: [Pose; cell_count], pulls: [Pull] = []) -> Body {
  var body = Body(:right)
  for _ in 0..6 * ticks_per_second { body.tick(poses, pulls) }
  body
}

fn keeps_its_length(body: Body) -> Bool {
  every cell in 0..cell_count {
    (body.tip(cell).distance_to(body.root(cell)) - cell_length).abs() < 5.0
  }
}

test "a firm body stands up straight" {
  body = settled(upright)
  expect body.tip(crown).distance_to(Vector { y: -14.0 * cell_length }) < 15.0
  expect keeps_its_length(body)
}

test "a limp body lies on the ground, and no lower" {
  body = settled(limp)
  expect body.tip(crown).y > fan_height - 1.0
  expect every cell in 0..cell_count { body.tip(cell).y <= fan_height }
}

test "a held neck goes to the hand" {
  to = Vector { x: 120.0, y: -150.0 }
  expect settled(upright, [Pull { neck: 8, to }]).root(8).distance_to(to) < 10.0
}

test "a hand that's out of reach doesn't tear the fabric" (neck: Neck) {
  expect keeps_its_length(settled(upright, [Pull { neck, to: Vector { x: 5000.0, y: -3000.0 } }]))
}

test "bending a body double bends it most in the middle" {
  body = settled(upright, [Pull { neck: crown, to: Vector { x: 90.0, y: 0.0 } }])
  joints = List.filled_by(crown - 1, index => Neck(index + 1))
  expect joints.max_by(joint => body.bend(joint).abs()) is some(joint) and 5 <= joint <= 8
}

test "a hand's lift is its height above the shoulders, or its wrist's if it droops" (side: Side) {
  var body = Body(:right)
  body.tips[shoulder] = Vector { y: -280.0 }
  body.tips[side.hand - 1] = Vector { x: 50.0, y: -340.0 }
  for (hand, height) in [(-365.0, 85.0), (-320.0, 60.0)] {
    body.tips[side.hand] = Vector { x: 60.0, y: hand }
    expect body.hand_lift(side) == height
  }

  expect body.hand_lift(side.opposite()) < 0.0
}
