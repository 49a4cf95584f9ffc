import ./model

test "four noisy pictures fit on five cards, in stacks of the depths that were asked for" {
  size = each(Grid { width: 5, height: 5 }, Grid { width: 6, height: 4 })
  var rng = random.new(each(1..=3))
  sketch = anneal(model.noise(size, 4, 0), 5, [2, 2, 3, 4], 40, edit rng)
  expect sketch.faults() == 0
  expect sketch.goals.map(goal => goal.plan.size) == [2, 2, 3, 4]
}

test "even a crowded deck that's stopped early has whole cards with windows" (
  size: Grid,
  seed: Int,
) {
  var rng = random.new(seed)
  for solid in anneal(model.noise(size, 5, seed), 2, [2; 5], 2, edit rng).solids {
    expect card.is_one_piece(size.rim(), solid) and solid != 0 and solid != size.cells()
  }
}

test "a lone window adds four edges, and closing it takes them away" {
  cutter = Cutter.new(Grid { width: 3, height: 3 })
  expect cutter.added_edges(0x07_07_07, 9) == 4 and cutter.added_edges(0x07_05_07, 9) == -4
}
