// Where a tube folds, and when the fold moves. A fold is at a joint of the spine, and it shuts the
// neck there. So the cell below it swells, until that pushes the fold up to the next joint.
import ./air { Pressure, firm }
import ./anatomy { cell_count, crown }

// A fold is pushed up a joint by this much more pressure below it than above.
pub const swollen = 9000

pub type Joint = Int where 1 <= it <= crown

// A puff of wind that shoves one joint.
pub data Gust { joint: Joint, force: Pressure }

// The pressure that a joint needs under it, just to carry the fabric above.
fn weight_on(joint: Joint) -> Int { 3400 - 200 * joint }

fn gives_way(cells: [Int; cell_count], joint: Joint, gust: Gust?) -> Bool {
  shove = if gust is some(wind) and wind.joint == joint { wind.force } else { 0 }
  cells[joint - 1] < weight_on(joint) + shove
}

// The lowest joint that hasn't the pressure to stay straight, looking no higher than `highest`.
fn weakest(cells: [Int; cell_count], highest: Int, gust: Gust?) -> Joint? {
  require highest <= crown

  for joint in 1..=highest {
    if gives_way(cells, joint, gust) { return joint }
  }

  none
}

// What a person who watches a fold may see it do in one tick, however the wind blows.
pub spec fn is_fair_move(before: Joint?, after: Joint?, cells: [Int; cell_count]) -> Bool {
  from = before else return true
  one_up: Int? = if from == crown { none } else { some(from + 1) }
  if every cell in 0..from { cells[cell] - cells[from] >= swollen } { return after == one_up }
  (after is some(to) and to <= from)
    or (after == one_up and cells[from - 1] - cells[from] >= swollen)
}

// Returns where the fold is after one tick, or none if the tube is straight.
pub fn next(fold: Joint?, cells: [Int; cell_count], gust: Gust?) -> Joint? {
  proved require every amount in cells { amount >= 0 }

  // An empty tube never stands, and a firm one never folds in still air.
  claim if fold is none and (any cell in 0..crown { cells[cell] == 0 }) { result is not none }
  claim if fold is none and gust is none and (every amount in cells { amount >= firm }) {
    result is none
  }

  // Nor does one that's all but empty anywhere below its head.
  claim if any cell in 0..crown { cells[cell] < firm / 20 } { result is not none }

  // A straight tube folds just when some joint lacks pressure, and then at the lowest such joint.
  claim if fold is none {
    (result is none) == (every joint in 1..=crown { not gives_way(cells, joint, gust) })
  }

  claim if fold is none and result is some(to) {
    gives_way(cells, to, gust) and (every joint in 1..to { not gives_way(cells, joint, gust) })
  }

  // A fold only climbs when it's swollen from below, and then by one joint. The only way to be rid
  // of it is over the top.
  claim if fold is some(from) {
    match result {
      some(to) => to <= from or (to == from + 1 and cells[from - 1] - cells[from] >= swollen)
      none => from == crown and cells[from - 1] - cells[from] >= swollen
    }
  }

  // It never sticks or slips back while all that's below it is that much fuller than the cell
  // above.
  claim if fold is some(from) and (every cell in 0..from { cells[cell] - cells[from] >= swollen }) {
    result == (if from == crown { none } else { some(from + 1) })
  }

  // It sinks just when a joint below it lacks pressure, and then to the lowest such joint.
  claim if fold is some(from) {
    every joint in 1..from {
      (result == joint)
        == (gives_way(cells, joint, none)
          and (every lower in 1..joint { not gives_way(cells, lower, none) }))
    }
  }

  current = fold else return weakest(cells, crown, gust)

  // A folded tube lies out of the wind, so only its own weight can bring it lower.
  if weakest(cells, current - 1, none) is some(lower) { return lower }
  if cells[current - 1] - cells[current] < swollen { return current }
  Joint.of(current + 1)
}
