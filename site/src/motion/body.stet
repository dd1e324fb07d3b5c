// The fabric of one dancer, as a chain of beads with one at the far end of each cell. It knows
// nothing of air: it's told which way each cell would like to point, and how firmly.
// Positions are measured from the mouth of the fan.
import ../rules/anatomy {
  Cell, Neck, Side, arm_of, cell_before, cell_count, crown, shoulder, spine_size,
}
import ./vector { Vector, heading, turn_between }

pub const ticks_per_second = 120
pub const tick_seconds = 1.0 / F64(ticks_per_second)
pub const cell_length = 28.0

// The ground is this far below the mouth of the fan.
pub const fan_height = 62.0

const gravity = 1300.0
const lift = 2200.0
const pose_strength = 22_000.0
const joint_stiffness = 42_000.0
const air_drag = 0.018
const fabric_drag = 0.1
const ground_drag = 0.15
const top_speed = 22.0
const length_passes = 5

// Which way a cell would like to point, and how full it is, from 0 for limp to about 1 for firm.
// The cell at a fold is a hinge, whose neck doesn't resist being bent. A limp cell can be thrown
// toward its angle, but has no air to hold it up.
pub data Pose {
  angle: F64 = 0.0,
  firmness: F64 = 0.0,
  is_hinge: Bool = false,
  is_limp: Bool = false,
}

// A hand or a string that has a neck, and pulls it toward a point.
pub data Pull { neck: Neck, to: Vector }

pub type Body { tips: [Vector; cell_count], last_tips: [Vector; cell_count] }

// A new body lies in a zigzag heap beside its fan.
pub fn Body.new(side: Side) -> Body {
  var body = Body { tips: [Vector {}; cell_count], last_tips: [Vector {}; cell_count] }
  for cell in 0..cell_count {
    angle = if cell < 4 { 0.8 * F64(cell) + 0.5 } else if cell / 3 % 2 == 1 { 1.6 } else { -1.55 }
    body.tips[cell] = body.root(cell) + heading(angle * side.sign) * cell_length
  }

  body.last_tips = body.tips
  body
}

// The end of a cell that's nearer to the fan, which is where its neck is.
pub fn Body.root(self, cell: Cell) -> Vector {
  if cell == 0 { Vector {} } else { @tips[cell_before(cell)] }
}

pub fn Body.tip(self, cell: Cell) -> Vector { @tips[cell] }

pub fn Body.middle(self, cell: Cell) -> Vector { @root(cell).toward(@tips[cell], 0.5) }

pub fn Body.angle(self, cell: Cell) -> F64 { (@tips[cell] - @root(cell)).angle() }

pub fn Body.bend(self, joint: Neck) -> F64 { turn_between(@angle(joint - 1), @angle(joint)) }

// How far a hand is above the shoulders, or its wrist if the hand is drooping.
pub fn Body.hand_lift(self, side: Side) -> F64 {
  @tips[shoulder].y - min(@tips[side.hand].y, @root(side.hand).y)
}

pub fn Body.tick(edit self, poses: [Pose; cell_count], pulls: [Pull]) {
  @coast(@forces(poses))
  for _ in 0..length_passes {
    for pull in pulls { @follow(pull) }

    // Going both ways keeps the corrections from rippling along the chain.
    for cell in reverse 0..cell_count { @keep_length(cell) }
    for cell in 0..cell_count { @keep_length(cell) }
  }

  @land()
}

// The air holds a full cell up. A cell is twisted by equal and opposite pushes on its two ends.
fn Body.forces(self, poses: [Pose; cell_count]) -> [Vector; cell_count] {
  var forces = [Vector {}; cell_count]
  for cell, twist in @twists(poses) {
    push = heading(@angle(cell)).turned() * twist
    support = if poses[cell].is_limp { 0.0 } else { lift * poses[cell].firmness }
    forces[cell] += push + Vector { y: gravity - support }
    if cell > 0 { forces[cell_before(cell)] -= push * share_of_root(cell) }
  }

  forces
}

// A cell turns toward its pose, and each joint of the spine resists being bent.
fn Body.twists(self, poses: [Pose; cell_count]) -> [F64; cell_count] {
  var twists = [0.0; cell_count]
  for cell, pose in poses {
    twists[cell] =
      turn_between(@angle(cell), pose.angle).clamp(-1.0, 1.0) * pose.firmness * pose_strength
  }

  for joint in 1..=crown {
    if poses[joint].is_hinge { continue }
    resistance = give(@bend(joint)) * poses[joint].firmness * joint_stiffness
    twists[joint] -= resistance
    twists[joint - 1] += resistance
  }

  twists
}

// Like a drinking straw, a joint resists more as it bends, until it buckles and resists less.
fn give(bend: F64) -> F64 { bend / (1.0 + bend * bend) }

// The arms are light, so the shoulders feel little of what they do.
fn share_of_root(cell: Neck) -> F64 {
  if cell >= spine_size and cell_before(cell) == shoulder { 0.3 } else { 1.0 }
}

fn Body.coast(edit self, forces: [Vector; cell_count]) {
  var steps = [Vector {}; cell_count]
  for cell in 0..cell_count {
    steps[cell] = (@tips[cell] - @last_tips[cell]) * (1.0 - air_drag)
      + forces[cell] * (tick_seconds * tick_seconds)
  }

  // Fabric doesn't ring, so neighbors share some of their speed.
  for neck in 1..cell_count {
    slip = (steps[neck] - steps[cell_before(neck)]) * fabric_drag
    steps[neck] -= slip
    steps[cell_before(neck)] += slip * share_of_root(neck)
  }

  @last_tips = @tips
  for cell, step in steps { @tips[cell] += step.at_most(top_speed) }
}

// No hand or string can stretch the fabric, so it goes toward the nearest point that's in reach.
fn Body.follow(edit self, pull: Pull) {
  held = cell_before(pull.neck)
  goal = pull.to.at_most(F64(cells_from_fan(held)) * cell_length)
  @tips[held] += ((goal - @tips[held]) * 0.3).at_most(top_speed / 2.0)
}

fn cells_from_fan(cell: Cell) -> Int {
  side = arm_of(cell) else return cell + 1
  shoulder + 2 + cell - side.upper_arm
}

fn Body.keep_length(edit self, cell: Cell) {
  span = @tips[cell] - @root(cell)
  slack = span * (1.0 - cell_length / max(span.length(), 0.001))
  if cell == 0 {
    @tips[cell] -= slack
  } else {
    share = share_of_root(cell) / (1.0 + share_of_root(cell))
    @tips[cell] -= slack * (1.0 - share)
    @tips[cell_before(cell)] += slack * share
  }
}

fn Body.land(edit self) {
  for cell in 0..cell_count {
    if @tips[cell].y > fan_height {
      x = @tips[cell].x + (@last_tips[cell].x - @tips[cell].x) * ground_drag
      @tips[cell] = Vector { x, y: fan_height }
    }
  }
}
