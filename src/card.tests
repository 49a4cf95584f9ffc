import random
import ./pictures

test "a flipped card shows its back, with its windows mirrored" {
  gallery = pictures.parse("front:\nRO\nYG\nback:\nBP\nK.\nback from behind:\nPB\n.K")
  [front, back, from_behind] = gallery.pictures.map(picture => picture.paint) else panic("three")
  card = Card { size: gallery.size, solid: 0x0301, front, back }
  expect card.view(0) == View { solid: 0x0301, paint: front }
  expect card.view(4) == View { solid: 0x0302, paint: from_behind }
}

test "an edge holds a cell, and a corner doesn't" {
  rim = Grid { width: 3, height: 3 }.rim()
  expect not is_one_piece(rim, 0x00_02_00)
  expect not is_one_piece(rim, 0x05_02_05)
  expect is_one_piece(rim, 0x00_02_02)
  expect is_one_piece(rim, 0x05_00_05)
}

// Walks from a corner of the frame, and says whether it reaches every solid cell.
fn can_walk_everywhere(size: Grid, solid: Cells) -> Bool {
  var unvisited = Set<(Int, Int)>(), pending: List<(Int, Int)> = [(-1, -1)]
  for row in -1..=size.height {
    for column in -1..=size.width {
      is_frame = not (0 <= row < size.height and 0 <= column < size.width)
      if is_frame or grid.has(solid, 8 * row + column) { unvisited.add((row, column)) }
    }
  }

  while pending.pop() is some((row, column)) {
    if not unvisited.has((row, column)) { continue }
    _ = unvisited.swap_remove((row, column))
    pending.extend([(row - 1, column), (row + 1, column), (row, column - 1), (row, column + 1)])
  }

  unvisited.is_empty()
}

test "the flood agrees with a walk over the card" (size: Grid, seed: Int) {
  var rng = random.new(seed)
  solid = rng.next() & size.cells()
  expect is_one_piece(size.rim(), solid) == can_walk_everywhere(size, solid)
}
