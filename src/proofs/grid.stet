// How turning a whole stack moves its cells.
part of grid

pub proof fn Grid.turning_can_be_undone(self, quarters: Quarters, spot: Cell) {
  require @allows(quarters)
  claim @contains(@origin(quarters, spot)) == @contains(spot)
  claim @origin(quarters, @origin((4 - quarters) % 4, spot)) == spot
}

pub proof fn Grid.turns_add_up(self, pose: Pose, quarters: Quarters, spot: Cell) {
  require @allows(pose), @allows(quarters)
  claim @origin(turned(pose, quarters), spot) == @origin(pose, @origin(quarters, spot)) by {
    cases quarters
  }
}
