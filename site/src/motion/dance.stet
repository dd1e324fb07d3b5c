// The choreography: which way each cell of a dancer would like to point, given the air inside it.
import ../rules/air { firm }
import ../rules/anatomy { Cell, Neck, Side, arm_size, cell_count, shoulder, spine_size }
import ../rules/tube { Tube }
import ./body { Pose }

// A fold throws this many cells over to one side, and the rest mostly hang from those.
const thrown_cells = 3

pub data Cue {
  seconds: F64,
  // The way that a fold topples.
  lean: Side,
  kinks: List<Neck>,
  chest_angle: F64,
  waving_arm: Side?,
  seconds_waving: F64,
  // Between a wave and a hello that's waiting, the arms don't fly up.
  has_hello_waiting: Bool,
}

pub fn poses(tube: Tube, cue: Cue) -> [Pose; cell_count] {
  var all = [Pose {}; cell_count]
  for cell in 0..spine_size { all[cell] = spine_pose(tube, cell, cue) }
  for side in Side.all {
    for along in 0..arm_size {
      all[side.upper_arm + along] = arm_pose(tube, side, along, cue)
    }
  }

  all
}

fn pressure(tube: Tube, cell: Cell) -> F64 { F64(tube.air.cells[cell]) / F64(firm) }

fn firmness(tube: Tube, cell: Cell) -> F64 { min(pressure(tube, cell) * 1.9, 1.2) }

// A smooth wobble between -1 and 1 that takes a long time to repeat.
pub fn wobble(time: F64) -> F64 {
  0.5 * time.sin() + 0.3 * (time * 1.73 + 1.0).sin() + 0.2 * (time * 2.91 + 4.0).sin()
}

fn spine_pose(tube: Tube, cell: Cell, cue: Cue) -> Pose {
  if tube.fold is some(joint) and cell >= joint {
    throw = if cell < joint + thrown_cells { 0.7 } else { 0.12 }
    return Pose {
      angle: 2.2 * cue.lean.sign,
      firmness: throw,
      is_hinge: cell == joint,
      is_limp: true,
    }
  }

  // Ripples run up the tube with the air. They grow with height, and high pressure irons them out.
  height = F64(cell)
  looseness = (1.45 - pressure(tube, cell)).clamp(0.3, 1.0) * min(0.25 + height / 6.0, 1.2)
  poise = if cue.waving_arm is none { 1.0 } else { 0.55 }
  ripple =
    0.62 * (cue.seconds * 6.5 - height * 0.62).sin() * (0.7 + 0.3 * wobble(cue.seconds * 0.9))
  sway = 0.42 * wobble(cue.seconds * 1.7 - height * 0.12)

  // A dancer who's waving tips its head out of the way of its arm.
  tilt = if cue.waving_arm is some(side) and cell > shoulder { -0.6 * side.sign } else { 0.0 }
  Pose {
    angle: (ripple + sway) * looseness * poise + tilt,
    firmness: firmness(tube, cell),
    is_hinge: cue.kinks.any(kink => kink == cell),
  }
}

// The fuller an arm is, the higher it flies. So the rush of air behind a fold can throw it up, and
// that's what the neighbors take for a wave.
fn arm_pose(tube: Tube, side: Side, along: Int, cue: Cue) -> Pose {
  lag = F64(along) * 0.7
  time = cue.seconds + 11.0 * side.sign
  fullness = firmness(tube, side.upper_arm + along)
  if cue.waving_arm == side {
    // The arm shoots up first, and then swings.
    swing = max((cue.seconds_waving - 0.3) * 13.0 - lag, 0.0)
    angle = if swing == 0.0 { 0.7 } else { 0.9 - 0.2 * swing.cos() }
    return Pose { angle: angle * side.sign, firmness: fullness * 1.3 }
  }

  from_chest = if cue.waving_arm is not none or cue.has_hello_waiting {
    2.1 + 0.3 * (time * 8.0 - lag).sin()
  } else {
    rise = min(pressure(tube, shoulder), 1.0) * 1.9 * max(wobble(time * 0.7) - 0.15, 0.0)
    2.1 - rise + 0.45 * (time * 8.0 - lag * 1.4).sin()
  }

  Pose { angle: cue.chest_angle + from_chest * side.sign, firmness: fullness * 0.7 }
}
