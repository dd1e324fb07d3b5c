import ../rules/anatomy { shoulder }
import ../rules/settings { Settings }

// Whether any of the head or the chest is within an arm's thickness of this wrist.
fn is_by_head(dancer: Dancer, side: Side) -> Bool {
  outline.spine(dancer)[shoulder * ribs_per_cell..].any(rib => {
    rib.middle.distance_to(dancer.body.root(side.hand)) < rib.across.length() + 11.0
  })
}

// The wrist used to be behind the head for one frame in seven.
test "a waving arm is drawn in front of the head, and hardly ever crosses it" {
  (facing, fan) = (each(Side.all), each(55, 75, 100))
  var frames = 0, crossings = 0
  for seed in 0..20 {
    var dancer = Dancer(Settings { fan, facing }, seed)
    for _ in 0..480 + seed * 7 { dancer.tick() }
    dancer.greet()
    for tick in 1..270 {
      dancer.tick()
      expect is_in_front(dancer, facing)
      if tick < 36 or tick % 6 > 0 { continue }
      frames += 1
      if is_by_head(dancer, facing) { crossings += 1 }
    }
  }

  expect crossings * 25 < frames
}

test "an arm that flails into a wave is in front too, and so is one with a clip, but not one that hangs" {
  var dancer = Dancer(Settings {}, 1), raised = 0
  for _ in 0..3600 {
    dancer.tick()
    if dancer.raised_arm?.side is some(side) {
      raised += 1
      expect is_in_front(dancer, side)
    }
  }

  while dancer.body.hand_lift(:left) > 0.0 { dancer.tick() }
  expect raised > 0 and not is_in_front(dancer, :left)
  dancer.settings.rig.set_clip(:left_elbow, true)
  expect is_in_front(dancer, :left)
}
