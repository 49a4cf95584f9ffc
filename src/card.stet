// A card is a grid of cells inside an uncut frame. Each cell is a window, or is solid and has a
// color on each face.
import ./grid { Cells, Grid, Pose }
import ./paint { Paint }

// The back is stored as if it were seen through the card, so a cell has one number on both faces.
pub data Card { size: Grid, solid: Cells, front: Paint, back: Paint }
  where solid & ~size.cells() == 0, is_one_piece(size.rim(), solid)

// What's seen of one card from above. The paint means nothing where there's a window.
pub data View { solid: Cells, paint: Paint }

pub fn Card.view(self, pose: Pose) -> View {
  face = if grid.is_flipped(pose) { @back } else { @front }
  View { solid: @size.place(@solid, pose), paint: face.placed(@size, pose) }
}

// Says whether every solid cell is joined, edge to edge, to the rim, which the frame holds.
pub fn is_one_piece(rim: Cells, solid: Cells) -> Bool {
  claim if result {
    every piece: Cells { not falls_out(rim, solid, piece) }
  }

  var held = solid & rim
  while held != solid {
    // The flood never enters a loose piece, so if it reaches every cell there can't be one.
    invariant every piece: Cells {
      if falls_out(rim, solid, piece) { piece & held == 0 }
    }

    grown = held | (grid.neighbors(held) & solid)
    prove every piece: Cells {
      if falls_out(rim, solid, piece) { piece & grown == 0 }
    } by {
      loose_piece_is_not_reached(rim, solid, held, piece)
    }

    if grown == held { return false }
    held = grown
  }

  true
}

// Some solid cells fall out if they touch neither the frame nor any other solid cell.
spec fn falls_out(rim: Cells, solid: Cells, piece: Cells) -> Bool {
  piece != 0
    and piece & ~solid == 0
    and piece & rim == 0
    and piece & grid.neighbors(solid & ~piece) == 0
}

proof fn loose_piece_is_not_reached(rim: Cells, solid: Cells, held: Cells, piece: Cells) {
  claim if falls_out(rim, solid, piece) and held & ~solid == 0 and piece & held == 0 {
    piece & (held | (grid.neighbors(held) & solid)) == 0
  } by bits
}
