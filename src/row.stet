// A row has a byte for each cell of a grid, so a vector instruction works on a whole face at once.
import masks
import ./grid { Cells, Grid }
import ./paint { Paint }

pub type Row = [u8; 64]

type Source = u8 where it < 64

// Says, for each cell, which cell it's taken from.
pub type Route = [Source; 64]

// How rows move in each pose. Cells outside the grid stay put, as all do in a pose that's not
// allowed.
pub type Routes {
  pub readonly placing: [Route; 8],
  pub readonly undoing: [Route; 8],
  // For two poses, this has the cells that both of them take from the same place.
  pub readonly agreeing: [[Cells; 8]; 8],
}

pub fn Routes.new(size: Grid) -> Routes {
  var unmoved: Route = [0; 64]
  for cell in 0..64 { unmoved[cell] = u8(cell) }

  var placing = [unmoved; 8], undoing = [unmoved; 8], agreeing = [[Cells(0); 8]; 8]
  for pose in 0..8 {
    if not size.allows(pose) { continue }
    grid.each_bit(size.cells(), cell => {
      spot = size.place(grid.only(cell), pose).trailing_zeros()
      placing[pose][spot] = u8(cell)
      undoing[pose][cell] = u8(spot)
    })
  }

  for one in 0..8 {
    for other in 0..8 {
      agreeing[one][other] = masks.bitmask_x64(k => placing[one][k] == placing[other][k])
    }
  }

  Routes { placing, undoing, agreeing }
}

// Returns where these cells end up in each pose.
pub inline fn Routes.every_pose(self, cells: Cells) -> [Cells; 8] {
  marks = within([0xff; 64], cells)
  var placed = [Cells(0); 8]
  for pose in 0..8 { placed[pose] = having(moved(marks, @placing[pose]), 0xff) }
  placed
}

pub inline fn moved(bytes: Row, route: Route) -> Row {
  var out = [u8(0); 64]
  for k in 0..64 { out[k] = bytes[Int(route[k])] }
  out
}

// Clears all but these cells.
pub inline fn within(bytes: Row, cells: Cells) -> Row {
  var out = [u8(0); 64]
  for k in 0..64 {
    out[k] = if (cells >> k) & 1 == 1 { bytes[k] } else { 0 }
  }

  out
}

// Returns the cells that have any of these bits.
pub inline fn having(bytes: Row, bits: u8) -> Cells { masks.bitmask_x64(k => bytes[k] & bits != 0) }

// Returns the cells in which the two rows have a bit in common.
pub inline fn sharing(one: Row, other: Row) -> Cells {
  masks.bitmask_x64(k => one[k] & other[k] != 0)
}

// In a row of colors each byte is a set, in which bit n stands for color number n.
pub fn colors_of(picture: Paint) -> Row {
  var colors = [u8(0); 64]
  for cell in 0..64 { colors[cell] = u8(1) << Int(picture.color(cell)) }
  colors
}

// Takes a row that has one color in each cell.
pub inline fn paint_of(colors: Row) -> Paint {
  Paint { planes: [having(colors, 0xaa), having(colors, 0xcc), having(colors, 0xf0)] }
}
