import random
import ./plain/anneal as plain

test "a toggle is allowed just when the plain cutter allows its result" (size: Grid, seed: Int) {
  (cutter, expected) = (Cutter.new(size), plain.Cutter.new(size))
  var rng = random.new(seed)
  var solid = cutter.random_card(edit rng)
  for _ in 0..300 {
    cell = grid.cell_at(rng.below(size.height), rng.below(size.width))
    toggled = solid ^ grid.only(cell)
    expect cutter.allows_toggle(solid, cell) == expected.allows(toggled)
    if expected.allows(toggled) { solid = toggled }
  }
}
