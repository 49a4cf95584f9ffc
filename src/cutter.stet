// Knows which windows make a good card.
import random { Rng }
import ./card
import ./grid { Cell, Cells, Grid }

pub type Cutter {
  pub readonly cells: Cells,
  rim: Cells,
  fewest_solid: Int,
  most_solid: Int,
  frames: [u32; 64],  // For each cell, this has the part of its block that's outside the grid.
}

// A cell's block is the three by three cells around it, moved to the top left corner.
const block: Cells = 0x07_07_07
const center: Cells = 0x00_02_00

// At least an eighth of a card is windows, and at least a quarter is solid.
pub fn Cutter.new(size: Grid) -> Cutter {
  var frames = [u32(0); 64]
  grid.each_bit(size.cells(), cell => grid.each_bit(block, near => {
    (row, column) = (cell / 8 + near / 8 - 1, cell % 8 + near % 8 - 1)
    is_inside = 0 <= row < size.height and 0 <= column < size.width
    if not is_inside { frames[cell] |= u32(grid.only(near)) }
  }))

  Cutter {
    cells: size.cells(),
    rim: size.rim(),
    fewest_solid: size.area().ceil_div(4),
    most_solid: 7 * size.area() / 8,
    frames,
  }
}

pub fn Cutter.allows(self, solid: Cells) -> Bool {
  @fewest_solid <= solid.count_ones() <= @most_solid and card.is_one_piece(@rim, solid)
}

// Takes a card that's in one piece. Usually the cells around this one show that it will stay so.
pub inline fn Cutter.allows_toggle(self, solid: Cells, cell: Cell) -> Bool {
  toggled = solid ^ grid.only(cell)
  around = (solid.rotate_left(9).rotate_right(cell) & block) | @frames[cell]
  @fewest_solid <= toggled.count_ones() <= @most_solid
    and (harmless[block_number(around)] or @holds_together(toggled))
}

// This is card.is_one_piece with fewer branches. A shift that runs off one side only reaches the
// rim.
inline fn Cutter.holds_together(self, solid: Cells) -> Bool {
  var held = spread(spread(spread(solid & @rim, solid), solid), solid)
  loop {
    grown = spread(held, solid)
    held = spread(grown, solid)
    if (held == solid) | (held == grown) { return held == solid }
  }
}

inline fn spread(held: Cells, solid: Cells) -> Cells {
  ((held | (held <<% 1) | (held >> 1)) | ((held <<% 8) | (held >> 8))) & solid
}

pub fn Cutter.random_card(self, edit rng: Rng) -> Cells {
  loop {
    solid = rng.next() & @cells
    if @allows(solid) { return solid }
  }
}

// Packs a block's three rows into nine bits.
inline fn block_number(around: Cells) -> Int {
  require around < 1 << 32

  Int(((around * 0x40_0801) >> 16) & 0x1ff)
}

const harmless: [Bool; 512] = harmless_blocks()

// Closing a window is harmless if it has a solid neighbor. Opening one is if its solid neighbors
// are also joined to one another within the block.
fn harmless_blocks() -> [Bool; 512] {
  var found = [false; 512]
  for rows in 0..512 {
    around = u64(rows % 8) | (u64(rows / 8 % 8) << 8) | (u64(rows / 64) << 16)
    beside = grid.neighbors(center) & around
    if beside == 0 { continue }
    var joined = grid.only(beside.trailing_zeros())
    for _ in 0..8 { joined |= grid.neighbors(joined) & around & ~center }
    found[block_number(around)] = around & center == 0 or beside & ~joined == 0
  }

  found
}
