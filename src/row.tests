test "routes move cells as the grid does, and back again" (size: Grid, bits: u64, pose: grid.Pose) {
  if not size.allows(pose) { return }
  routes = Routes.new(size)
  cells = bits & size.cells()
  expect routes.every_pose(cells)[pose] == size.place(cells, pose)

  marks = within([1; 64], bits)
  expect moved(moved(marks, routes.placing[pose]), routes.undoing[pose]) == marks
}

test "a row of colors holds a picture" (picture: Paint) {
  expect paint_of(colors_of(picture)) == picture
}

test "a flip leaves the middle column in place" {
  size = Grid { width: 3, height: 2 }
  expect Routes.new(size).agreeing[0][4] & size.cells() == 0x0202
}
