// A dancer is a chain of cells that hold air. They're numbered up the spine from the fan, then out
// along the left arm, and then out along the right one. Each cell has a neck, which joins it to the
// cell before it and goes by the same number.

pub const spine_size = 14
pub const arm_size = 4
pub const cell_count = spine_size + 2 * arm_size

pub const waist = 4
pub const shoulder = 9
pub const crown = spine_size - 1

pub type Cell = Int where 0 <= it < cell_count

// The first cell sits on the fan, so it has no neck.
pub type Neck = Int where 1 <= it < cell_count

pub table Side | sign: F64 | upper_arm: Neck | hand: Neck {
  left         | -1.0      | 14              | 17
  right        | 1.0       | 18              | 21
}

pub fn Side.opposite(self) -> Side {
  if self == :left { :right } else { :left }
}

// The arm that a cell is in, or none if it's in the spine.
pub fn arm_of(cell: Cell) -> Side? {
  Side.all.first_where(side => side.upper_arm <= cell <= side.hand)
}

// The cell on the fan's side of a neck.
pub fn cell_before(neck: Neck) -> Cell {
  if neck == Side.left.upper_arm or neck == Side.right.upper_arm { shoulder } else { neck - 1 }
}

// The cells that get all their air through this neck are those from `neck` up to, but not
// including, this one.
pub fn branch_end(neck: Neck) -> Int {
  if shoulder < neck <= crown { return crown + 1 }
  if crown < neck <= Side.left.hand { return Side.left.hand + 1 }
  cell_count
}

// A neck is the only way into its branch: every other neck has both its ends inside, or neither.
claim every neck in 1..cell_count {
  every other in 1..cell_count {
    other == neck
      or (neck <= other < branch_end(neck)) == (neck <= cell_before(other) < branch_end(neck))
  }
}

// And it does lead in: its own cell is in the branch, and the cell before it isn't.
claim every neck in 1..cell_count { cell_before(neck) < neck < branch_end(neck) }

expect Side.left.upper_arm == spine_size and Side.right.hand == cell_count - 1
expect Side.all.all(side => side.hand - side.upper_arm + 1 == arm_size)
