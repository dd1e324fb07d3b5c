// Turns a chain of cells into a smooth tube, whose width shows the air inside it.
import ../motion/dancer { Dancer }
import ../motion/vector { Vector }
import ../rules/air { firm }
import ../rules/anatomy { Cell, Side, arm_size, spine_size }

pub const ribs_per_cell = 4
pub const spine_radius = 25.0
const hem_radius = 29.0
const arm_radius = 11.5

// A slice through a tube. `across` goes from its middle to its right edge.
pub data Rib { middle: Vector, across: Vector }

// A point on a rib, from -1 at its left edge to 1 at its right.
pub fn Rib.at(self, side: F64) -> Vector { @middle + @across * side }

// The way that the air goes.
pub fn Rib.along(self) -> Vector { @across.turned() / -@across.length() }

// The edge of a stripe that runs along a tube, between two places on each rib.
pub fn strip(ribs: [Rib], from: F64 = -1.0, to: F64 = 1.0) -> List<Vector> {
  ribs.map(rib => rib.at(from)) + ribs.reversed().map(rib => rib.at(to))
}

pub fn spine(dancer: Dancer) -> List<Rib> {
  var all = ribs(dancer, 0, spine_size, spine_radius)

  // The hem is tied round the fan's collar, however the tube leans or swells.
  hem = Vector { x: hem_radius }
  for index in 0..ribs_per_cell {
    all[index].across = hem.toward(all[index].across, F64(index) / F64(ribs_per_cell))
  }

  all
}

pub fn arm(dancer: Dancer, side: Side) -> List<Rib> {
  ribs(dancer, side.upper_arm, arm_size, arm_radius)
}

// Empty fabric lies flat and narrow, and it stretches less and less as it fills.
fn swelling(pressure: Int) -> F64 { 0.56 + 0.5 * (F64(pressure) / F64(firm)).pow(0.62) }

fn ribs(dancer: Dancer, first: Cell, count: Int, radius: F64) -> List<Rib> {
  necks = dancer.tube.neck_widths(dancer.conditions())
  joints = List.filled_by(count + 1, i => if i == 0 {
    dancer.body.root(first)
  } else {
    dancer.body.tip(first + i - 1)
  })

  swellings = List.filled_by(count, i => swelling(dancer.tube.air.cells[first + i]))
  gaps =
    List.filled_by(count + 1, i => if i == count { 1.0 } else { F64(necks[first + i]) / 100.0 })

  List.filled_by(count * ribs_per_cell + 1, index => {
    place = F64(index) / F64(ribs_per_cell)
    width = radius * blend(swellings, place - 0.5) * narrowing(blend(gaps, place))
    direction = curve(joints, place + 0.3) - curve(joints, place - 0.3)
    Rib {
      middle: curve(joints, place),
      across: direction.turned() * (width / max(direction.length(), 0.001)),
    }
  })
}

// A neck that's shut still has the thickness of its bunched fabric.
fn narrowing(gap: F64) -> F64 { 0.22 + 0.78 * gap.sqrt() }

// Reads between the values of a list, easing from each to the next.
fn blend(values: [F64], place: F64) -> F64 {
  (index, share) = split(place, values.size)
  eased = share * share * (3.0 - 2.0 * share)
  values[index] + (values[index + 1] - values[index]) * eased
}

// A Catmull-Rom curve through the points.
fn curve(points: [Vector], place: F64) -> Vector {
  (index, t) = split(place, points.size)
  (from, to) = (points[index], points[index + 1])
  leaving = (to - points[max(index - 1, 0)]) * 0.5
  arriving = (points[min(index + 2, points.size - 1)] - from) * 0.5
  from.toward(to, t * t * (3.0 - 2.0 * t))
    + leaving * (t * (1.0 - t) * (1.0 - t))
    - arriving * (t * t * (1.0 - t))
}

// The pair of items that a place falls between, and how far it is from the first to the second.
fn split(place: F64, count: Int) -> (Int, F64) {
  index = place.floor().to_int_clamped(0, count - 2)
  (index, (place - F64(index)).clamp(0.0, 1.0))
}
