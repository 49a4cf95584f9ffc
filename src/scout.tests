import random
import ./model { small_paint, two_by_two }
import ./pictures { Gallery, Picture }

test "a near miss is the stack that's wrong in only one cell" (seed: Int) {
  // The first four pictures paint card A with OOB. and PPPP, and card B with RG and KK.
  pictures = ["OOB.", "PPPP", "RG..", "KK..", "RGBY"].map(letters => Picture {
    name: "",
    paint: small_paint(letters),
  })

  var sketch = Draft.new(Gallery { size: two_by_two, pictures }, [0x0303, 0x0003])
  var finder = Scout.new(sketch), rng = random.new(seed)
  for index in 0..4 {
    sketch.set_plan(index, [Layer { card: index / 2, pose: 4 * (index % 2) }])
    finder.look_at_plan(sketch, index)
  }

  finder.near_miss(sketch, 4, 2, edit rng)
  expect finder.found.map(layer => layer.label()) == ["B1", "A1"]
}

test "each running minimum is the least cost so far" (costs: Row) {
  for k, low in running_minimums(costs) { expect costs[..k + 1].min() == low }
}

test "costs fit in a byte on oblong cards that are wrong nearly everywhere" (seed: Int) {
  size = Grid { width: 8, height: 7 }
  red = Paint { planes: [size.cells(), 0, 0] }
  pictures =
    List.filled_by(11, i => Picture { name: "", paint: if i < 10 { red } else { Paint {} } })
  top = size.cells() >> 48
  var sketch = Draft.new(Gallery { size, pictures }, [
    top,
    size.cells(),
    size.cells(),
    size.cells(),
    size.cells(),
  ])
  var finder = Scout.new(sketch), rng = random.new(seed)
  for index in 2..10 {
    sketch.set_plan(index, [Layer { card: index / 2, pose: 4 * (index % 2) }])
    finder.look_at_plan(sketch, index)
  }

  finder.near_miss(sketch, 10, 5, edit rng)
  expect finder.found[0].card == 0 and Set.of(finder.found.map(layer => Int(layer.card))).size == 5
}
