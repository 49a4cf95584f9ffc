import ./card { Card }
import ./grid { Grid }
import ./model
import ./paint { Paint }
import ./plain/anneal as plain
import ./quality

test "four noisy pictures fit on five cards, in stacks of the depths that were asked for" {
  size = each(grid.Grid { width: 5, height: 5 }, grid.Grid { width: 6, height: 4 })
  var rng = random.new(each(1..=3))
  sketch = anneal(model.noise(size, 4, 0), 5, [2, 2, 3, 4], 40, edit rng)
  expect sketch.faults() == 0
  expect sketch.goals.map(goal => goal.plan.size) == [2, 2, 3, 4]
}

test "even a crowded deck that's stopped early has whole cards with windows" (
  size: grid.Grid,
  seed: Int,
) {
  var rng = random.new(seed)
  sketch = anneal(model.noise(size, 5, seed), 2, [2; 5], 2, edit rng)
  for solid in [sketch.solid(0), sketch.solid(1)] {
    expect card.is_one_piece(size.rim(), solid)
    expect quality.is_balanced(Card { size, solid, front: Paint {}, back: Paint {} })
  }
}

type Several = Int where 1 <= it <= 8

test "it ends with the plain version's draft, and has drawn the same numbers" (
  size: grid.Grid,
  count: Several,
  spare_cards: Several,
  seed: Int,
) {
  (gallery, cards) = (model.icons(size, count, seed), 1 + spare_cards)
  depths: List<Depth> = List.filled_by(count, i => 1 + (i + 1) % min(cards, 5))
  var rng = random.new(seed), plain_rng = random.new(seed)
  sketch = anneal(gallery, cards, depths, 3, edit rng)
  expected = plain.anneal(gallery, cards, depths, 3, edit plain_rng)
  expect List.filled_by(cards, index => sketch.solid(index)) == expected.solids
  expect sketch.goals.map(goal => goal.plan) == expected.goals.map(goal => goal.plan)
  expect sketch.faults() == expected.faults() and rng.next() == plain_rng.next()
}

test "a card with more links than a group has is swept in the same way" {
  set_time_limit(120s)
  gallery = model.icons(each(Grid { width: 8, height: 8 }, Grid { width: 3, height: 5 }), 24, 1)
  depths: List<Depth> = List.filled_by(24, i => 2 + i % 4)
  var rng = random.new(1), plain_rng = random.new(1)
  sketch = anneal(gallery, 6, depths, 3, edit rng)
  expected = plain.anneal(gallery, 6, depths, 3, edit plain_rng)
  expect List.filled_by(6, index => sketch.solid(index)) == expected.solids
  expect rng.next() == plain_rng.next()
}
