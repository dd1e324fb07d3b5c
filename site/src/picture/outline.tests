import ../motion/pulling { Grip }
import ../rules/anatomy { crown, waist }
import ../rules/settings { Settings }

fn after_a_while(settings: Settings) -> Dancer {
  var dancer = Dancer(settings, 1)
  for _ in 0..600 { dancer.tick() }
  dancer
}

fn width_at(ribs: [Rib], place: Int) -> F64 { ribs[place * ribs_per_cell].across.length() }

test "the outline runs from the fan, through each joint, to the crown" {
  dancer = after_a_while(Settings { fan: 100 })
  ribs = spine(dancer)
  expect every cell in 0..=crown {
    ribs[(cell + 1) * ribs_per_cell].middle.distance_to(dancer.body.tip(cell)) < 0.001
  }

  expect ribs[0].middle == Vector {} and ribs[0].along().y < -0.9 and ribs[0].across.x > 0.0
}

test "a tight belt is drawn as a waist, swollen below and flat above" {
  ribs = spine(after_a_while(Settings { belt: 100 }))
  expect width_at(ribs, waist - 2) > spine_radius * 1.2
  expect width_at(ribs, waist) < spine_radius * 0.25
  expect width_at(ribs, waist + 4) < spine_radius * 0.6
}

test "a stretch between two clips stays plump with the fan off, and the rest goes flat" {
  var dancer = after_a_while(Settings { fan: 100 })
  dancer.settings.rig.clips = [:thigh, :ribs]
  dancer.settings.fan = 0
  for _ in 0..3600 { dancer.tick() }
  ribs = spine(dancer)
  expect width_at(ribs, 5) > spine_radius and width_at(ribs, 10) < spine_radius * 0.6
  expect width_at(ribs, 3) < spine_radius * 0.25 and width_at(ribs, 7) < spine_radius * 0.25
}

test "every kink is drawn pinched in" {
  var dancer = after_a_while(Settings { fan: 100 })
  for (neck, x) in [(7, 60.0), (crown, 130.0)] {
    dancer.grips.push(Grip { pointer: neck, neck, at: Vector { x, y: -40.0 } })
  }

  for _ in 0..240 { dancer.tick() }
  ribs = spine(dancer)
  expect dancer.kinks.size >= 2
  expect dancer.kinks.all(joint => width_at(ribs, joint) < spine_radius * 0.35)
}
