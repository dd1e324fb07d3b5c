// The air in one dancer. It's counted in whole numbers, so that none is lost to rounding. All cells
// are the same size, so the amount in a cell is also its pressure.
import ./anatomy { Cell, Neck, branch_end, cell_before, cell_count }

// A cell that holds this much is round and firm.
pub const firm = 10_000

// A hole that's 100% open lets out one part in this many of its cell's air, at each step.
const hole_resistance = 20

// The fan adds one part in this many of what the first cell lacks, at each step.
const fan_resistance = 44

pub type Percent = Int where 0 <= it <= 100
pub type Pressure = Int where 0 <= it <= 10 * firm

// How hard the fan pushes, and how far open each neck is, and each cell's hole to the outside.
pub data Valves {
  fan: Pressure = 0,
  necks: [Percent; cell_count] = [100; cell_count],
  holes: [Percent; cell_count] = [0; cell_count],
}

pub type Air {
  pub readonly cells: [Int; cell_count],
  pub readonly blown_in: Int,
  // All that has ever left through each cell's hole.
  pub readonly let_out: [Int; cell_count],
}
  // All that the fan has blown in is either still inside, or has left through a hole.
  claim @cells.sum() + @let_out.sum() == @blown_in
  claim every amount in @cells { amount >= 0 }

pub fn Air.new() -> Air {
  Air { cells: [0; cell_count], blown_in: 0, let_out: [0; cell_count] }
}

// The air that has got past a neck: what's beyond it now, and what has left from there.
pub spec fn past(air: Air, neck: Neck) -> Int {
  air.cells[neck..branch_end(neck)].sum() + air.let_out[neck..branch_end(neck)].sum()
}

// Moves the air on by one step. This is the only way that other files can change it.
pub fn Air.flow(edit self, valves: Valves) {
  // Air comes in when the fan pushes harder than the first cell pushes back, and only then.
  claim if valves.fan > old @cells[0] {
    @blown_in > old @blown_in
  } else {
    @blown_in == old @blown_in
  }

  // A hole never lets air in, and a shut one lets none out.
  claim every cell in 0..cell_count { @let_out[cell] >= old @let_out[cell] }
  claim every cell in 0..cell_count {
    if valves.holes[cell] == 0 { @let_out[cell] == old @let_out[cell] }
  }

  // An open one does let air out, for as long as its cell has any.
  claim every cell in 0..cell_count {
    if valves.holes[cell] > 0 and @cells[cell] > 0 { @let_out[cell] > old @let_out[cell] }
  }

  // Nothing crosses a shut neck, in either direction.
  claim every neck in 1..cell_count {
    if valves.necks[neck] == 0 { past(self, neck) == past(old self, neck) }
  }

  @blow(valves.fan)
  for neck in 1..cell_count { @share(neck, valves.necks[neck]) }
  for cell in 0..cell_count { @leak(cell, valves.holes[cell]) }
}

fn Air.blow(edit self, fan: Pressure) {
  amount = max(fan - @cells[0], 0).ceil_div(fan_resistance)
  @cells[0] += amount
  @blown_in += amount
}

// A neck that's wide open evens out the two cells that it joins.
fn Air.share(edit self, neck: Neck, width: Percent) {
  before = cell_before(neck)
  amount = (@cells[before] - @cells[neck]) * width / 200
  @cells[before] -= amount
  @cells[neck] += amount
}

// This rounds up, so that a cell with a hole ends up quite empty.
fn Air.leak(edit self, cell: Cell, width: Percent) {
  amount = (@cells[cell] * width).ceil_div(100 * hole_resistance)
  @cells[cell] -= amount
  @let_out[cell] += amount
}
