// Draws the air inside a dancer: a color for each cell's pressure, specks that ride on the flow,
// and a bar across each neck that's shut.
import browser
import ../motion/dancer { Dancer }
import ../rules/air { firm }
import ../rules/anatomy { Cell, cell_before }
import ./outline { Rib, ribs_per_cell, strip }
import ./pen { Pen, disc, ink, line, polygon, stroke }

// The colors for no pressure, half firm, firm and so on. The key in style.css has the same ones.
const heat = [
  (36.0, 40.0, 100.0), (40.0, 150.0, 235.0), (120.0, 240.0, 200.0), (255.0, 225.0, 70.0),
  (255.0, 80.0, 50.0),
]

// A difference in pressure of this much, across an open neck, is a brisk flow.
const brisk = 150.0

pub fn color(pressure: Int) -> Text {
  place = min(2.0 * F64(pressure) / F64(firm), F64(heat.size - 1))
  index = place.floor().to_int_clamped(0, heat.size - 2)
  (from, to, share) = (heat[index], heat[index + 1], place - F64(index))
  "rgb({mix(from.0, to.0, share)} {mix(from.1, to.1, share)} {mix(from.2, to.2, share)})"
}

fn mix(from: F64, to: F64, share: F64) -> Int {
  (from + (to - from) * share).round().to_int_clamped(0, 255)
}

// Draws the spine or an arm, whose ribs begin with those of `first`.
pub fn draw(pen: Pen, dancer: Dancer, ribs: [Rib], first: Cell) {
  cells = dancer.tube.air.cells
  necks = dancer.tube.neck_widths(dancer.conditions())
  count = ribs.size / ribs_per_cell
  for along in 0..count {
    cell = first + along
    own_ribs = ribs[along * ribs_per_cell..=(along + 1) * ribs_per_cell]
    polygon(pen, strip(own_ribs), color(cells[cell]))
    stroke(pen, ink, 1.2)
    if cell > 0 {
      flow = F64((cells[cell_before(cell)] - cells[cell]) * necks[cell]) / 100.0
      draw_specks(pen, own_ribs, dancer.seconds, (flow / brisk).clamp(0.0, 1.0))
    }
  }

  for along in 0..count {
    if necks[first + along] == 0 { draw_bar(pen, ribs[along * ribs_per_cell]) }
  }
}

fn draw_specks(pen: Pen, ribs: [Rib], seconds: F64, strength: F64) {
  if strength < 0.1 { return }
  (from, to) = (ribs[0], ribs[ribs_per_cell])
  for lane in [-0.5, 0.0, 0.5] {
    at = from.at(lane).toward(to.at(lane), (seconds * 5.0 + lane * 1.3).floor_mod(1.0))
    disc(pen, at.x, at.y, 2.8 * strength, "#ffffff")
  }
}

fn draw_bar(pen: Pen, rib: Rib) {
  reach = rib.across * (20.0 / rib.across.length())
  line(pen, [rib.middle - reach, rib.middle + reach], "#ffffff", 10.0)
  stroke(pen, "#e5174d", 6.0)
}

expect color(0) == "rgb(36 40 100)" and color(firm) == "rgb(120 240 200)"
expect color(firm / 4) == "rgb(38 95 168)" and color(9 * firm) == "rgb(255 80 50)"
