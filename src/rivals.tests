import ./model
import ./pictures

// These pictures are small and alike, so one attempt can get stuck. The designer makes several, and
// its tests expect it to get rid of every rival here.
test "it cuts down the rivals of small pictures that look alike, and keeps their answers" {
  gallery = pictures.parse("corner:\nRRR\nR..\nR..\ncross:\n.R.\nRRR\n.R.")
  var rng = random.new(each(1..=4))
  sketch = anneal.anneal(gallery, 3, [2, 3], 40, edit rng)

  var same_rng = copy rng
  untouched = finish(sketch, 0, edit same_rng)
  deck = finish(sketch, 2000, edit rng)
  expect sketch.goals.all(goal => model.answers(deck, goal.picture).has(goal.plan))
  expect sketch.goals.sum(goal => model.answers(deck, goal.picture).size)
    < sketch.goals.sum(goal => model.answers(untouched, goal.picture).size)
}

test "what the solver is given follows every change" (seed: Int) {
  gallery = model.noise(grid.Grid { width: 3, height: 3 }, 2, 0)
  var rng = random.new(1)
  var bench = Bench.new(anneal.anneal(gallery, 3, [2, 3], 20, edit rng), edit rng)
  rng = random.new(seed)
  for _ in 0..20 {
    layer = Layer { card: rng.below(3), pose: rng.below(8) }
    cell = grid.cell_at(rng.below(3), rng.below(3))
    _ = bench.apply(layer, cell, if rng.chance(0.5) { :toggle } else { :repaint(:red) })
    for i, picture in gallery.pictures {
      expect bench.fits[i]
        == [0, 1, 2].map(index => Fit.new(bench.painted_card(index), picture.paint))
    }
  }
}
