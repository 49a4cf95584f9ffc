import random { Rng }
import ./card { Card }
import ./model
import ./pictures { Picture }
import ./plain/draft as plain
import ./stack { Layer }

fn random_plan(edit rng: Rng, size: Grid) -> Stack {
  poses = [0, 1, 2, 3, 4, 5, 6, 7].filter(pose => size.allows(pose))
  chosen = rng.sample([0, 1, 2, 3, 4], rng.below(6))
  chosen.map(index => Layer { card: index, pose: poses[rng.below(poses.size)] })
}

fn covered_cells(deck: [Card], layers: [Layer]) -> Int {
  model.look(deck, layers).0.sum(row => row.count(color => color is not none))
}

// Paints the cards, lays each plan, and adds up the wrong cells and the shortfall that it sees.
fn Draft.recount(self) -> Int {
  deck = List.filled_by(@cards, i => Card {
    size: @size,
    solid: @solid(i),
    front: @face(i, false).0,
    back: @face(i, true).0,
  })

  var wrong = 0, lacking = 0
  for goal in @goals {
    if goal.plan.is_empty() { continue }
    for row, colors in model.look(deck, goal.plan).0 {
      for column, color in colors { wrong += Int(color != goal.picture.color(8 * row + column)) }
    }

    for level in 0..goal.plan.size {
      shown = covered_cells(deck, goal.plan[..level + 1]) - covered_cells(deck, goal.plan[..level])
      lacking += max(fair_share(@size, goal.plan.size) - shown, 0)
    }
  }

  wrong + lacking
}

test "the prices add up to a recount after any changes" (size: Grid, seed: Int) {
  var rng = random.new(seed), prices = Prices.new(), total = 0
  var sketch = Draft.new(model.noise(size, 3, seed), List.filled(5, size.rim()))
  for _ in 0..6 {
    (goal, plan) = (rng.below(3), random_plan(edit rng, size))
    sketch.withdraw(goal)
    if not sketch.goals[goal].plan.is_empty() {
      total -= sketch.faults_with(goal, sketch.goals[goal].plan)
    }

    if not plan.is_empty() { total += sketch.faults_with(goal, plan) }
    sketch.set_plan(goal, plan)
    for _ in 0..20 {
      index = rng.below(5)
      cell = grid.cell_at(rng.below(size.height), rng.below(size.width))
      if not card.is_one_piece(size.rim(), sketch.solid(index) ^ grid.only(cell)) { continue }
      prices.load(edit sketch, index)
      total += prices.of(cell)
      prices.finish(edit sketch, grid.only(cell))
    }
  }

  expect sketch.recount() == total and sketch.faults() == total
}

// Gives the pictures random plans on five cards. Then it toggles about half of each card's cells.
fn compare_with_plain_draft(gallery: Gallery, seed: Int) {
  var rng = random.new(seed), prices = Prices.new()
  solids = List.filled_by(5, _ => rng.next() & gallery.size.cells())
  var sketch = Draft.new(gallery, solids), expected = plain.Draft.new(gallery, solids)
  for goal in 0..gallery.pictures.size {
    plan = random_plan(edit rng, gallery.size)
    sketch.set_plan(goal, plan)
    _ = expected.replan(goal, plan)
  }

  for index in 0..5 {
    prices.load(edit sketch, index)
    var toggled: Cells = 0
    grid.each_bit(gallery.size.cells(), cell => {
      before = expected.faults()
      expected.toggle(index, cell)
      expect prices.of(cell) == expected.faults() - before
      if rng.chance(0.5) {
        expected.toggle(index, cell)
        return
      }

      toggled |= grid.only(cell)
      prices.toggle(cell)
      if grid.has(prices.knotted, cell) { prices.reprice(edit sketch, toggled, cell) }
    })

    prices.finish(edit sketch, toggled)
    expect sketch.faults() == expected.faults()
    expect [false, true].all(
      is_back => sketch.face(index, is_back) == expected.face(index, is_back)
    )
  }
}

type Crowd = Int where 1 <= it <= 12

test "each price is what the plain draft's toggle costs" (size: Grid, count: Crowd, seed: Int) {
  compare_with_plain_draft(model.icons(size, count, seed), seed)
}

test "prices are right with more links than a group has, and more votes than fit in a byte" {
  set_time_limit(120s)
  compare_with_plain_draft(model.icons(Grid { width: 8, height: 8 }, 40, 1), 1)
  blank = Picture { name: "", paint: Paint {} }
  many = model.icons(model.two_by_two, 100, 1).pictures + List.filled(3000, blank)
  compare_with_plain_draft(Gallery { size: model.two_by_two, pictures: many }, 1)
}

expect [2, 3, 4, 5].map(depth => fair_share(Grid { width: 6, height: 6 }, depth)) == [9, 6, 5, 4]

test "a share is the fewest cells that make half of an even split" (size: Grid, depth: Depth) {
  share = fair_share(size, depth)
  expect 2 * depth * (share - 1) < size.width * size.height <= 2 * depth * share
}
