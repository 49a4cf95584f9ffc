part of grid

proof fn placed_by_cell(size: Grid, cells: Cells, pose: Pose, placed: Cells, spot: Cell) {
  require size.allows(pose), placed & ~size.cells() == 0
  require every row in 0..size.height, column in 0..size.width {
    from = size.source(pose, row, column)
    holds(placed, row, column) == holds(cells, from.0, from.1)
  }

  claim has(placed, spot) == (size.contains(spot) and has(cells, size.origin(pose, spot)))

  prove if has(placed, spot) { has(size.cells(), spot) } by bits
  prove has(placed, spot) == holds(placed, spot / 8, spot % 8)

  from = size.source(pose, spot / 8, spot % 8)
  prove if size.contains(spot) {
    has(cells, size.origin(pose, spot)) == holds(cells, from.0, from.1)
  }
}

pub proof fn Grid.turning_can_be_undone(self, quarters: Quarters, spot: Cell) {
  require @allows(quarters)
  claim @contains(@origin(quarters, spot)) == @contains(spot)
  claim @origin(quarters, @origin((4 - quarters) % 4, spot)) == spot
}

pub proof fn Grid.turns_add_up(self, pose: Pose, quarters: Quarters, spot: Cell) {
  require @allows(pose), @allows(quarters)
  claim @origin(turned(pose, quarters), spot) == @origin(pose, @origin(quarters, spot)) by {
    cases quarters
  }
}
