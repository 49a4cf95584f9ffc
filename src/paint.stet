// The colors of a grid's cells, as bit planes.
import ./grid { Cell, Cells, Grid, Pose, Quarters }

pub table Color | letter: u8 | usual_ink: Str {
  white         | '.'        | "#ffffff"
  red           | 'R'        | "#d92b2b"
  orange        | 'O'        | "#f58a1f"
  yellow        | 'Y'        | "#ffde3b"
  green         | 'G'        | "#2fa866"
  blue          | 'B'        | "#4aa3e8"
  purple        | 'P'        | "#6f3fa8"
  black         | 'K'        | "#222222"
}

pub fn color_for(letter: u8) -> Color? { Color.all.first_where(color => color.letter == letter) }

// Plane k has the cells whose color's number has bit k set. The default is all white.
pub data Paint { planes: [Cells; 3] = [0; 3] }

pub fn Paint.color(self, cell: Cell) -> Color { Color.all[@color_number(cell)] }

pub fn Paint.set(edit self, cell: Cell, color: Color) {
  claim every other in 0..64 {
    @color(other) == if other == cell { color } else { (old self).color(other) }
  }

  for k in 0..3 {
    @planes[k] = (@planes[k] & ~grid.only(cell)) | (u64((Int(color) >> k) & 1) << cell)
  }
}

// Returns the cells that have different colors in the two.
pub fn Paint.differences(self, other: Paint) -> Cells {
  claim every cell in 0..64 {
    grid.has(result, cell) == (@color_number(cell) != other.color_number(cell))
  } by bits

  claim every cell in 0..64 {
    grid.has(result, cell) == (@color(cell) != other.color(cell))
  }

  (@planes[0] ^ other.planes[0]) | (@planes[1] ^ other.planes[1]) | (@planes[2] ^ other.planes[2])
}

// Takes these cells from self, and the rest from `beneath`.
pub fn Paint.over(self, beneath: Paint, cells: Cells) -> Paint {
  var mixed = Paint {}
  for k in 0..3 {
    mixed.planes[k] = (@planes[k] & cells) | (beneath.planes[k] & ~cells)
  }

  mixed
}

pub fn Paint.placed(self, size: Grid, pose: Pose) -> Paint {
  claim every cell in 0..64 {
    result.color(cell) == if size.contains(cell) { @color(size.origin(pose, cell)) } else { :white }
  }

  var moved = Paint {}
  for k in 0..3 { moved.planes[k] = size.place(@planes[k], pose) }
  moved
}

// Returns each number of quarter turns, from 0 to 3, after which this looks like the other.
pub fn Paint.turns_to(self, other: Paint, size: Grid) -> List<Int> {
  claim every quarters in result { 0 <= quarters < 4 and @turns_into(other, size, quarters) }
  claim result.all_distinct(quarters => quarters)

  [0, 1, 2, 3].filter(quarters => size.allows(quarters) and @placed(size, quarters) == other)
}

pub spec fn Paint.turns_into(self, other: Paint, size: Grid, quarters: Quarters) -> Bool {
  size.allows(quarters) and every spot in 0..64 {
    if size.contains(spot) { @color(size.origin(quarters, spot)) == other.color(spot) }
  }
}

fn Paint.color_number(self, cell: Cell) -> Int {
  Int(grid.has(@planes[0], cell))
    + 2 * Int(grid.has(@planes[1], cell))
    + 4 * Int(grid.has(@planes[2], cell))
}
