// Draws a dancer's fabric. The origin is at the mouth of its fan.
import browser
import ../cast { Color }
import ../motion/dancer { Dancer }
import ../motion/vector { Vector }
import ../rules/anatomy { Side }
import ./outline { Rib, ribs_per_cell }
import ./pen { Pen, polygon, stroke }

pub fn draw(pen: Pen, dancer: Dancer, color: Color) {
  for side in Side.all {
    arm = outline.arm(dancer, side)
    draw_fabric(pen, arm, color)
    polygon(pen, strip(arm[arm.size - 3..]), color.trim)
  }

  // The part above a fold is drawn last, so that it hangs in front of the rest.
  spine = outline.spine(dancer)
  crease = (dancer.tube.fold else 0) * ribs_per_cell
  if crease > 0 { draw_fabric(pen, spine[..=crease], color) }
  draw_fabric(pen, spine[crease..], color)
  polygon(pen, strip(spine[spine.size - 2..]), color.trim)
}

fn draw_fabric(pen: Pen, ribs: [Rib], color: Color) {
  polygon(pen, strip(ribs), color.swatch)
  stroke(pen, color.dark, 2.5)
  polygon(pen, strip(ribs, from: -0.72, to: -0.42), color.light)
  pen.global_alpha = 0.4
  polygon(pen, strip(ribs, from: 0.55), color.dark)
  pen.global_alpha = 1.0
}

// The edge of a stripe that runs along a tube, between two places on each rib.
fn strip(ribs: [Rib], from: F64 = -1.0, to: F64 = 1.0) -> List<Vector> {
  ribs.map(rib => rib.at(from)) + ribs.reversed().map(rib => rib.at(to))
}
