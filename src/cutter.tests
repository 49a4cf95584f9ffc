import random
import ./card { Card }
import ./paint { Paint }
import ./plain/anneal as plain
import ./quality

test "a toggle is allowed just when the plain cutter allows its result" (size: Grid, seed: Int) {
  (cutter, expected) = (Cutter.new(size), plain.Cutter.new(size))
  var rng = random.new(seed)
  var solid = cutter.random_card(edit rng)
  for _ in 0..300 {
    cell = grid.cell_at(rng.below(size.height), rng.below(size.width))
    toggled = solid ^ grid.only(cell)
    expect cutter.allows_toggle(solid, cell) == expected.allows(toggled)
    if expected.allows(toggled) { solid = toggled }
  }
}

test "at every size, it allows just the amounts of window that the rule does" {
  size = Grid { width: each(2..=8), height: each(2..=8) }
  cutter = Cutter.new(size)
  var solid: Cells = 0
  grid.each_bit(size.cells(), cell => {
    grown = solid | grid.only(cell)
    is_allowed = quality.is_balanced(Card { size, solid: grown, front: Paint {}, back: Paint {} })
    expect cutter.allows(grown) == is_allowed and cutter.allows_toggle(solid, cell) == is_allowed
    solid = grown
  })
}
