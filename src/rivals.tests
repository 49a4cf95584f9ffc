import ./anneal
import ./model
import ./pictures
import ./plain/anneal as plain_anneal
import ./plain/rivals as plain
import ./plain/solver as plain_solver
import ./stack { Stack }

// These pictures are small and alike, so one attempt can get stuck. The designer makes several, and
// its tests expect it to get rid of every rival here.
test "it cuts down the rivals of small pictures that look alike, and keeps their answers" {
  gallery = pictures.parse("corner:\nRRR\nR..\nR..\ncross:\n.R.\nRRR\n.R.")
  var rng = random.new(each(1..=4))
  sketch = anneal.anneal(gallery, 3, [2, 3], 40, edit rng)

  var same_rng = copy rng
  untouched = finish(sketch, [1, 1], 0, edit same_rng)
  deck = finish(sketch, [1, 1], 2000, edit rng)
  expect sketch.goals.all(goal => model.answers(deck, goal.picture).has(goal.plan))
  expect sketch.goals.sum(goal => model.answers(deck, goal.picture).size)
    < sketch.goals.sum(goal => model.answers(untouched, goal.picture).size)
}

fn Bench.deck(self) -> List<Card> {
  List.filled_by(@sketch.cards, index => @print(index).card(@sketch.size))
}

fn Bench.listed_rivals(self) -> List<Stack> {
  List.filled_by(@census.count, number => {
    rival = @census.rival(number)
    List.filled_by(rival.size, level => rival.layer(level))
  })
}

fn Bench.fresh_rivals(self) -> List<Stack> {
  @sketch.goals.flat_map(goal => {
    fits = @deck().map(piece => plain_solver.Fit.new(piece, goal.picture))
    turns = model.turns_of(goal.plan)
    plain_solver.departures(@sketch.size, fits, goal.plan, 100)
      .filter(other => not turns.has(other))
  })
}

test "the census follows every change, and every undoing" (seed: Int, has_spare_cards: Bool) {
  gallery = model.noise(grid.Grid { width: 3, height: 3 }, 2, 0)
  cards = if has_spare_cards { 26 } else { 3 }
  var rng = random.new(1)
  var bench = Bench.new(anneal.anneal(gallery, cards, [2, 3], 20, edit rng), [1, 1], edit rng)
  rng = random.new(seed)
  for _ in 0..20 {
    layer = Layer { card: rng.below(cards), pose: rng.below(8) }
    cell = grid.cell_at(rng.below(3), rng.below(3))
    undo = bench.apply(layer, cell, if rng.chance(0.5) { :toggle } else { :repaint(:red) })
    if undo is some(change) and rng.chance(0.3) { bench.undo(layer, cell, change) }
    bench.census.keep()
    expect bench.census.prints == List.filled_by(cards, index => bench.print(index))
    expect bench.listed_rivals() == bench.fresh_rivals()
  }
}

test "a plan has rivals just when there's another answer that isn't a turn of it" (seed: Int) {
  gallery = model.icons(grid.Grid { width: 3, height: 2 }, 1, seed)
  var rng = random.new(seed)
  sketch = anneal.anneal(gallery, 3, [2], 5, edit rng)
  if sketch.faults() > 0 { return }
  bench = Bench.new(sketch, [1], edit rng)
  turns = [0, 2].map(quarters => stack.turned(sketch.goals[0].plan, quarters))
  others = model.answers(bench.deck(), gallery.pictures[0].paint).filter(one => not turns.has(one))
  expect bench.listed_rivals().all(rival => others.has(rival))
  expect (bench.census.count == 0) == others.is_empty()
}

test "it gives the plain version's deck, even where searches run out of steps" {
  set_time_limit(120s)
  (width, height, cards) = each((8, 8, 9), (6, 6, 26), (3, 3, 26), (2, 2, 17), (7, 2, 8))
  gallery = model.icons(grid.Grid { width, height }, 4, 1)
  depths: List<draft.Depth> = [2, 2, 3, min(width * height / 2, 5)]
  heavy = each(1, 8)
  var rng = random.new(1), plain_rng = random.new(1)
  deck =
    finish(anneal.anneal(gallery, cards, depths, 20, edit rng), [1, heavy, 1, 1], 200, edit rng)
  expected = plain_anneal.anneal(gallery, cards, depths, 20, edit plain_rng)
  expect deck == plain.finish(expected, [1, heavy, 1, 1], 200, edit plain_rng)
    and rng.next() == plain_rng.next()
}

test "a picture whose rivals weigh more is left with fewer" {
  set_time_limit(120s)
  gallery = model.icons(grid.Grid { width: 3, height: 3 }, 6, 1)
  var left_if_light = 0, left_if_heavy = 0
  for seed in 1..=8 {
    var rng = random.new(seed)
    sketch = anneal.anneal(gallery, 8, [3; 6], 30, edit rng)
    if sketch.faults() > 0 { continue }
    left_if_light += first_pictures_rivals(sketch, 1, edit rng)
    left_if_heavy += first_pictures_rivals(sketch, 8, edit rng)
  }

  expect left_if_heavy < left_if_light
}

fn first_pictures_rivals(sketch: Draft, weight: Weight, edit rng: Rng) -> Int {
  goal = sketch.goals[0]
  deck = finish(sketch, [weight, 1, 1, 1, 1, 1], 1000, edit rng)
  fits = deck.map(piece => plain_solver.Fit.new(piece, goal.picture))
  plain_solver.departures(sketch.size, fits, goal.plan, 100).size
}
