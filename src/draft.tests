import random { Rng }
import ./card { Card }
import ./model
import ./stack { Layer }

fn random_plan(edit rng: Rng, size: Grid) -> Stack {
  poses = [0, 1, 2, 3, 4, 5, 6, 7].filter(pose => size.allows(pose))
  chosen = rng.sample([0, 1, 2, 3, 4], rng.below(6))
  chosen.map(index => Layer { card: index, pose: poses[rng.below(poses.size)] })
}

fn covered_cells(deck: [Card], layers: [Layer]) -> Int {
  model.look(deck, layers).0.sum(row => row.count(color => color is not none))
}

// Paints the cards, lays each plan, and returns the wrong cells and the shortfall that it sees.
fn Draft.recount(self) -> (Int, Int) {
  deck = List.filled_by(@solids.size, i => Card {
    size: @size,
    solid: @solids[i],
    front: @face(i, false).0,
    back: @face(i, true).0,
  })

  var wrong = 0, lacking = 0
  for goal in @goals {
    if goal.plan.is_empty() { continue }
    for row, colors in model.look(deck, goal.plan).0 {
      for column, color in colors { wrong += Int(color != goal.picture.color(8 * row + column)) }
    }

    for level in 0..goal.plan.size {
      shown = covered_cells(deck, goal.plan[..level + 1]) - covered_cells(deck, goal.plan[..level])
      lacking += max(fair_share(@size, goal.plan.size) - shown, 0)
    }
  }

  (wrong, lacking)
}

test "the running totals match a recount after any changes" (size: Grid, seed: Int) {
  var rng = random.new(seed)
  var sketch = Draft.new(model.noise(size, 3, seed), List.filled(5, size.rim()))
  for _ in 0..6 {
    _ = sketch.replan(rng.below(3), random_plan(edit rng, size))
    for _ in 0..20 {
      index = rng.below(5)
      cell = grid.cell_at(rng.below(size.height), rng.below(size.width))
      sketch.toggle(index, cell)
      if not card.is_one_piece(size.rim(), sketch.solids[index]) { sketch.toggle(index, cell) }
    }
  }

  expect sketch.recount() == (sketch.wrong_cells, sketch.shortfall)
}

expect [2, 3, 4, 5].map(depth => fair_share(Grid { width: 6, height: 6 }, depth)) == [9, 6, 5, 4]
