// Draws a dancer's fabric. The origin is at the mouth of its fan.
import browser
import ../cast { Color }
import ../motion/dancer { Dancer }
import ../rules/anatomy { Cell, Neck, Side, arm_of, crown, waist }
import ../rules/rig
import ../rules/settings { Vent }
import ./face
import ./outline { Rib, ribs_per_cell, strip }
import ./pen { Pen, polygon, stroke }
import ./trimmings { Fringe }
import ./xray

const eye_rib = 12 * ribs_per_cell + 2
const mouth_rib = 11 * ribs_per_cell + 2

pub fn draw(pen: Pen, dancer: Dancer, color: Color, shows_air: Bool) {
  for side in Side.all {
    draw_arm(pen, dancer, color, side, side.upper_arm, shows_air)
  }

  // The part above a fold is drawn last, so that it hangs in front of the rest.
  spine = outline.spine(dancer)
  crease = (dancer.tube.fold else 0) * ribs_per_cell
  draw_trunk(pen, dancer, color, spine, 0, crease)
  draw_end(pen, dancer, spine, crown, Fringe { count: 7, length: 46.0, color: color.trim })
  draw_trunk(pen, dancer, color, spine, crease, spine.size - 1)
  polygon(pen, strip(spine[spine.size - 2..]), color.trim)
  if shows_air {
    xray.draw(pen, dancer, spine, 0)
    draw_fittings(pen, dancer, color, spine, 0, spine.size - 1)
  }

  face.draw(pen, dancer, spine[eye_rib], spine[mouth_rib])

  // An arm's first cell is inside the shoulders, so that stays behind.
  for side in Side.all {
    if is_in_front(dancer, side) {
      draw_arm(pen, dancer, color, side, side.upper_arm + 1, shows_air)
    }
  }

  for grip in dancer.grips {
    trimmings.draw_fingers(pen, rib_at(dancer, spine, grip.neck))
  }
}

// The head mustn't hide a wave, nor the body an arm whose clip or string shows.
fn is_in_front(dancer: Dancer, side: Side) -> Bool {
  dancer.body.hand_lift(side) > 0.0
    or (dancer.is_greeting() and dancer.settings.facing == side)
    or dancer.string(rig.wrist(side)) is not none
    or dancer.settings.rig.clips.any(clip => arm_of(clip.neck) == side)
}

// Draws an arm from one of its cells to its fingers.
fn draw_arm(pen: Pen, dancer: Dancer, color: Color, side: Side, first: Cell, shows_air: Bool) {
  arm = outline.arm(dancer, side)[(first - side.upper_arm) * ribs_per_cell..]
  draw_end(pen, dancer, arm, side.hand, Fringe { count: 4, length: 24.0, color: color.trim })
  draw_fabric(pen, arm, color)
  polygon(pen, strip(arm[arm.size - 2..]), color.trim)
  if shows_air { xray.draw(pen, dancer, arm, first) }
}

fn rib_at(dancer: Dancer, spine: [Rib], neck: Neck) -> Rib {
  side = arm_of(neck) else return spine[neck * ribs_per_cell]
  outline.arm(dancer, side)[(neck - side.upper_arm) * ribs_per_cell]
}

fn draw_end(pen: Pen, dancer: Dancer, ribs: [Rib], cell: Cell, fringe: Fringe) {
  force = trimmings.blast(dancer.tube.air.cells[cell])
  trimmings.draw_fringe(pen, fringe, ribs[ribs.size - 1], force, dancer.seconds)
}

// Draws the spine between two ribs, with the vents and the belt that are on that part.
fn draw_trunk(pen: Pen, dancer: Dancer, color: Color, spine: [Rib], from: Int, to: Int) {
  if from == to { return }
  draw_fabric(pen, spine[from..=to], color)
  draw_fittings(pen, dancer, color, spine, from, to)
}

fn draw_fittings(pen: Pen, dancer: Dancer, color: Color, spine: [Rib], from: Int, to: Int) {
  for index, vent in Vent.all {
    rib = vent.cell * ribs_per_cell + ribs_per_cell / 2
    if not from <= rib < to { continue }
    if dancer.settings.open_vents.has(vent) {
      force = trimmings.blast(dancer.tube.air.cells[vent.cell])
      side = if index % 2 == 0 { 1.0 } else { -1.0 }
      trimmings.draw_open_vent(pen, spine[rib], color.trim, force, dancer.seconds, side)
    } else {
      trimmings.draw_shut_vent(pen, spine[rib], color.trim)
    }
  }

  if dancer.settings.belt > 0 and from <= waist * ribs_per_cell <= to {
    trimmings.draw_belt(pen, spine[waist * ribs_per_cell], dancer.settings.belt)
  }
}

fn draw_fabric(pen: Pen, ribs: [Rib], color: Color) {
  polygon(pen, strip(ribs), color.swatch)
  stroke(pen, color.dark, 2.5)
  polygon(pen, strip(ribs, from: -0.72, to: -0.42), color.light)
  pen.global_alpha = 0.4
  polygon(pen, strip(ribs, from: 0.55), color.dark)
  pen.global_alpha = 1.0
}
