test "the cell beside a corner visits eight places" {
  square = Grid { width: 4, height: 4 }
  places = [(0, 1), (1, 3), (3, 2), (2, 0), (0, 2), (2, 3), (3, 1), (1, 0)]
  for pose, (row, column) in places {
    expect square.place(only(cell_at(0, 1)), pose) == only(cell_at(row, column))
  }
}

test "an oblong card has four poses" {
  oblong = Grid { width: 3, height: 2 }
  expect [1, 3, 5, 7].all(pose => not oblong.allows(pose))
  expect [0, 2, 4, 6].map(pose => oblong.place(1, pose)) == [0x0001, 0x0400, 0x0004, 0x0100]
}

test "no pose loses a cell or moves one off the grid" (size: Grid, bits: u64, pose: Pose) {
  if not size.allows(pose) { return }
  cells = bits & size.cells()
  placed = size.place(cells, pose)
  expect placed.count_ones() == cells.count_ones() and placed & ~size.cells() == 0
}

test "cells are visited in reading order" {
  var visited = List<Int>()
  each_bit(only(63) | only(0) | only(9), cell => visited.push(cell))
  expect visited == [0, 9, 63]
}

expect neighbors(only(7)) == only(6) | only(15)

test "a relative pose and then the viewer's give the pose" (bits: u64, pose: Pose, viewer: Pose) {
  size = Grid { width: 8, height: 8 }
  expect size.place(size.place(bits, relative(pose, viewer)), viewer) == size.place(bits, pose)
}
