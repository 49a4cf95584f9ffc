// The cells of a card or a picture as one word, and the ways that a card can lie.

part proofs/grid

pub const min_side = 2
pub const max_side = 8

pub type Side = Int where min_side <= it <= max_side

// The cell at a given row and column is number 8 * row + column, however wide the grid is.
pub type Cell = Int where 0 <= it < 64

// A set of cells, with a bit for each.
pub type Cells = u64

// How a card lies. Poses 0 to 3 show its front, after that many quarter turns clockwise. In poses 4
// to 7 it's first flipped from left to right, like a page, and then turned in the same way.
pub type Pose = Int where 0 <= it < 8

// Some quarter turns clockwise. That's also the pose in which they leave a card that had pose 0.
pub type Quarters = Int where 0 <= it < 4

// A set of cells for each pose.
pub type Lanes = [Cells; 8]

pub const top_row: Cells = 0xff
pub const left_column: Cells = 0x0101_0101_0101_0101

pub data Grid { width: Side, height: Side }

pub fn is_flipped(pose: Pose) -> Bool { pose >= 4 }

pub fn quarter_turns(pose: Pose) -> Int { pose % 4 }

pub fn turned(pose: Pose, quarters: Size) -> Pose { pose / 4 * 4 + (pose + quarters) % 4 }

// Returns how one card lies as seen from another, if both are moved until the other has pose 0.
pub fn relative(pose: Pose, viewer: Pose) -> Pose {
  quarters = if is_flipped(viewer) { 8 + viewer - pose } else { 8 + pose - viewer }
  4 * Int(is_flipped(pose) != is_flipped(viewer)) + quarters % 4
}

pub fn cell_at(row: Int, column: Int) -> Cell {
  require 0 <= row < max_side, 0 <= column < max_side

  max_side * row + column
}

pub fn only(cell: Cell) -> Cells { u64(1) << cell }

pub fn has(cells: Cells, cell: Cell) -> Bool { (cells >> cell) & 1 == 1 }

pub inline fn each_bit(cells: Cells, visit: fn(Cell)) {
  var remaining = cells
  while remaining != 0 {
    visit(remaining.trailing_zeros())
    remaining &= remaining - 1
  }
}

// Returns the cells that share an edge with one of these. Some may be outside a small grid.
pub fn neighbors(cells: Cells) -> Cells {
  claim every row in 0..8, column in 0..8 {
    holds(result, row, column)
      == (holds(cells, row - 1, column)
        or holds(cells, row + 1, column)
        or holds(cells, row, column - 1)
        or holds(cells, row, column + 1))
  } by bits

  ((cells <<% 1) & ~left_column) | ((cells & ~left_column) >> 1) | (cells <<% 8) | (cells >> 8)
}

pub fn Grid.area(self) -> Int { @width * @height }

pub fn Grid.cells(self) -> Cells {
  claim every row in 0..8, column in 0..8 {
    holds(result, row, column) == (row < @height and column < @width)
  } by bits

  claim every cell in 0..64 { has(result, cell) == @contains(cell) } by bits

  one_row = top_row >> (max_side - @width)
  (one_row * left_column) >> (8 * (max_side - @height))
}

// Returns the cells along the four edges.
pub fn Grid.rim(self) -> Cells {
  claim every row in 0..8, column in 0..8 {
    holds(result, row, column)
      == (row < @height
        and column < @width
        and (row == 0 or row == @height - 1 or column == 0 or column == @width - 1))
  } by bits

  @cells()
    & (top_row | (top_row << (8 * (@height - 1))) | left_column | (left_column << (@width - 1)))
}

// An oblong card that's given a quarter turn no longer lines up with the stack.
pub fn Grid.allows(self, pose: Pose) -> Bool { @width == @height or quarter_turns(pose) % 2 == 0 }

// Returns where these cells of a card end up when it lies in a pose.
pub fn Grid.place(self, cells: Cells, pose: Pose) -> Cells {
  require @allows(pose), cells & ~@cells() == 0
  claim every row in 0..@height, column in 0..@width {
    from = @source(pose, row, column)
    holds(result, row, column) == holds(cells, from.0, from.1)
  }

  claim result & ~@cells() == 0 by bits
  claim every spot in 0..64 {
    has(result, spot) == (@contains(spot) and has(cells, @origin(pose, spot)))
  }

  face_up = if is_flipped(pose) { @mirror(cells) } else { cells }
  match quarter_turns(pose) {
    0 => face_up
    1 => @mirror(transpose(face_up))
    2 => @mirror(@upend(face_up))
    else => @upend(transpose(face_up))
  }
}

// Swaps left and right.
fn Grid.mirror(self, cells: Cells) -> Cells {
  claim every row in 0..8, column in 0..8 {
    if column < @width {
      holds(result, row, column) == holds(cells, row, @width - 1 - column)
    }
  } by bits

  cells.reverse_bits().swap_bytes() >> (max_side - @width)
}

// Swaps top and bottom.
fn Grid.upend(self, cells: Cells) -> Cells {
  claim every row in 0..8, column in 0..8 {
    holds(result, row, column) == holds(cells, @height - 1 - row, column)
  } by bits

  cells.swap_bytes() >> (8 * (max_side - @height))
}

// Swaps rows and columns: first within each 2 by 2 block, then those blocks, then the quarters.
fn transpose(cells: Cells) -> Cells {
  claim every row in 0..8, column in 0..8 {
    holds(result, row, column) == holds(cells, column, row)
  } by bits

  pairs = swap_bits(cells, 0x00aa_00aa_00aa_00aa, 7)
  blocks = swap_bits(pairs, 0x0000_cccc_0000_cccc, 14)
  swap_bits(blocks, 0x0000_0000_f0f0_f0f0, 28)
}

// Swaps each bit of the mask with the one that's `distance` above it.
inline fn swap_bits(word: u64, mask: u64, distance: Int) -> u64 {
  require 0 <= distance < 64

  changed = (word ^ (word >> distance)) & mask
  word ^ changed ^ (changed <<% distance)
}

pub spec fn Grid.contains(self, cell: Cell) -> Bool { cell / 8 < @height and cell % 8 < @width }

// Returns which of a card's own cells lies at this spot.
pub spec fn Grid.origin(self, pose: Pose, spot: Cell) -> Cell {
  if not @contains(spot) or not @allows(pose) { return spot }
  (row, column) = @source(pose, spot / 8, spot % 8)
  8 * row + column
}

// What turning and flipping mean: returns the row and column on the card of what's seen at these.
spec fn Grid.source(self, pose: Pose, row: Int, column: Int) -> (Int, Int) {
  from_bottom = @height - 1 - row
  from_right = @width - 1 - column
  match pose {
    0 => (row, column)
    1 => (from_right, row)
    2 => (from_bottom, from_right)
    3 => (column, from_bottom)
    4 => (row, from_right)
    5 => (from_right, from_bottom)
    6 => (from_bottom, column)
    else => (column, row)
  }
}

spec fn holds(cells: Cells, row: Int, column: Int) -> Bool {
  0 <= row < 8 and 0 <= column < 8 and (cells >> (8 * row + column)) & 1 == 1
}
