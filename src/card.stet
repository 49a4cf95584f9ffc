// A card is a grid of cells inside an uncut frame. Each cell is a window, or is solid and has a
// color on each face.
import ./grid { Cell, Cells, Grid, Pose }
import ./paint { Color, Paint }

// The back is stored as if it were seen through the card, so a cell has one number on both faces.
pub data Card { size: Grid, solid: Cells, front: Paint, back: Paint }
  where solid & ~size.cells() == 0, is_one_piece(size.rim(), solid)

// What's seen of one card from above. The paint means nothing where there's a window.
pub data View { solid: Cells, paint: Paint }

pub spec fn View.color(self, spot: Cell) -> Color? {
  if grid.has(@solid, spot) { @paint.color(spot) } else { none }
}

// What a visitor sees of this card at one spot, which is none through a window. Every claim about
// stacks rests on this.
pub spec fn Card.seen(self, pose: Pose, spot: Cell) -> Color? {
  if not @size.allows(pose) or not @size.contains(spot) { return none }
  @cell_on(if pose < 4 { @front } else { @back }, @size.origin(pose, spot))
}

spec fn Card.cell_on(self, face: Paint, cell: Cell) -> Color? {
  if grid.has(@solid, cell) { face.color(cell) } else { none }
}

// These two say what `seen` has to mean, without the table of poses that it's built on.
pub proof fn flipping_shows_the_back_mirrored(piece: Card, row: Int, column: Int) {
  require 0 <= row < piece.size.height, 0 <= column < piece.size.width

  spec spot = grid.cell_at(row, column)
  spec opposite = grid.cell_at(row, piece.size.width - 1 - column)
  claim piece.seen(0, spot) == piece.cell_on(piece.front, spot)
  claim piece.seen(4, spot) == piece.cell_on(piece.back, opposite)
}

pub proof fn turning_moves_all_that_is_seen(piece: Card, pose: Pose, row: Int, column: Int) {
  require 0 <= row < piece.size.height, 0 <= column < piece.size.width

  spec before = piece.seen(pose, grid.cell_at(row, column))
  spec from_bottom = piece.size.height - 1 - row
  spec from_right = piece.size.width - 1 - column
  claim piece.seen(grid.turned(pose, 2), grid.cell_at(from_bottom, from_right)) == before

  // Clockwise, the top row becomes the right column.
  claim if piece.size.width == piece.size.height {
    piece.seen(grid.turned(pose, 1), grid.cell_at(column, from_bottom)) == before
  }
}

pub fn Card.view(self, pose: Pose) -> View {
  claim every spot in 0..64 { result.color(spot) == @seen(pose, spot) }

  face = if grid.is_flipped(pose) { @back } else { @front }
  View { solid: @size.place(@solid, pose), paint: face.placed(@size, pose) }
}

// Says whether every solid cell is joined, edge to edge, to the rim, which the frame holds.
pub fn is_one_piece(rim: Cells, solid: Cells) -> Bool {
  claim result == every piece: Cells { not falls_out(rim, solid, piece) }

  var held = solid & rim
  while held != solid {
    // The flood never enters a loose piece, so if it reaches every cell there can't be one.
    invariant every piece: Cells {
      if falls_out(rim, solid, piece) { piece & held == 0 }
    }

    invariant held & ~solid == 0 and solid & rim & ~held == 0
    decreases u64.max_value() - held

    grown = held | (grid.neighbors(held) & solid)
    prove every piece: Cells {
      if falls_out(rim, solid, piece) { piece & grown == 0 }
    } by {
      loose_piece_is_not_reached(rim, solid, held, piece)
    }

    proof unreached_cells_fall_out(rim, solid, held)
    if grown == held { return false }
    held = grown
  }

  true
}

// Some solid cells fall out if they touch neither the frame nor any other solid cell.
spec fn falls_out(rim: Cells, solid: Cells, piece: Cells) -> Bool {
  piece != 0
    and piece & ~solid == 0
    and piece & rim == 0
    and piece & grid.neighbors(solid & ~piece) == 0
}

proof fn loose_piece_is_not_reached(rim: Cells, solid: Cells, held: Cells, piece: Cells) {
  claim if falls_out(rim, solid, piece) and held & ~solid == 0 and piece & held == 0 {
    piece & (held | (grid.neighbors(held) & solid)) == 0
  } by bits
}

proof fn unreached_cells_fall_out(rim: Cells, solid: Cells, held: Cells) {
  require held != solid, held & ~solid == 0, solid & rim & ~held == 0
  claim if held | (grid.neighbors(held) & solid) == held {
    falls_out(rim, solid, solid & ~held)
  } by bits
}
