// The plain version, which tests compare the program with, seed for seed. It has to follow any
// change to the rules, but mustn't share the code that it checks.
//
// Finds the stacks that show a picture. It lays cards from the top down, and never lays one that
// would show a wrong cell, since nothing below could hide that.
import random { Rng }
import ../card { Card }
import ../grid { Cells, Grid, Pose }
import ../paint { Paint }
import ../stack { Layer, Stack, max_cards }

// One card beside one picture, with a lane for each pose. Colors are compared just once, here, so
// the search only has to follow which cells are still open.
pub data Fit { solid: [Cells; 8], wrong: [Cells; 8] }

// A pose that the grid doesn't allow covers nothing, so it's never laid.
pub fn Fit.new(piece: Card, picture: Paint) -> Fit {
  var fit = Fit { solid: [0; 8], wrong: [0; 8] }
  for pose in 0..8 {
    if not piece.size.allows(pose) { continue }
    view = piece.view(pose)
    fit.solid[pose] = view.solid
    fit.wrong[pose] = view.solid & view.paint.differences(picture)
  }

  fit
}

// Returns a bit for each pose in which the card shows something, and nothing that's wrong.
inline fn Fit.poses_under(self, open: Cells) -> u64 {
  var poses: u64 = 0
  for pose in 0..8 {
    poses |= if (@wrong[pose] & open == 0) & (@solid[pose] & open != 0) {
      u64(1) << pose
    } else {
      0
    }
  }

  poses
}

// A search stops when it has found `stacks`, or has tried to extend `steps` partial stacks. It
// leaves out stacks that have more than `cards`.
data Limits { stacks: Int, steps: Int, cards: Int = max_cards }

// The stacks have no completely hidden cards.
data Findings { stacks: List<Stack> = [], steps: Int = 0 }

// Returns stacks other than the plan that show the picture: one for each way of first leaving the
// plan, if it's found within `steps`. Those are few even when the stacks are countless, as they are
// if several spare cards fit in any order.
pub fn departures(size: Grid, fits: [Fit], plan: [Layer], steps: Int) -> List<Stack> {
  require fits.size <= max_cards

  var search = Search { fits, limits: Limits { stacks: 1, steps } }, found = List<Stack>()
  var open = size.cells(), unused = (u64(1) << fits.size) - 1
  for planned in plan {
    each_layer_under(fits, open, unused, layer => {
      if layer == planned { return }
      search.findings = Findings {}
      search.lay(layer, open, unused)
      if search.findings.stacks.pop() is some(layers) { found.push(layers) }
    })

    search.laid.push(planned)
    open &= ~fits[planned.card].solid[planned.pose]
    unused &= ~grid.only(planned.card)
  }

  found
}

type Search { fits: [Fit], limits: Limits, laid: Stack = [], findings: Findings = Findings {} }

// Tries every way to cover the open cells with the cards that have a bit in `unused`.
fn Search.extend(edit self, open: Cells, unused: u64) {
  if @findings.stacks.size >= @limits.stacks { return }

  if open == 0 {
    @findings.stacks.push(@laid)
    return
  }

  if @findings.steps >= @limits.steps or @laid.size >= @limits.cards { return }

  @findings.steps += 1
  fits = @fits
  each_layer_under(fits, open, unused, layer => @lay(layer, open, unused))
}

inline fn Search.lay(edit self, layer: Layer, open: Cells, unused: u64) {
  @laid.push(layer)
  @extend(open & ~@fits[layer.card].solid[layer.pose], unused & ~grid.only(layer.card))
  _ = @laid.pop()
}

inline fn each_layer_under(fits: [Fit], open: Cells, unused: u64, visit: fn(Layer)) {
  grid.each_bit(unused, index => {
    grid.each_bit(fits[index].poses_under(open), pose => visit(Layer { card: index, pose }))
  })
}

// Returns a stack of `depth` cards that comes close to the picture, for a deck that may not show it
// yet. Going down, it takes the card with the fewest faults, which are its wrong cells and the
// cells by which it misses its `share`. Ties are broken at random.
pub fn near_miss(size: Grid, fits: [Fit], depth: Int, share: Int, edit rng: Rng) -> Stack {
  require 1 <= depth <= fits.size <= max_cards, 0 <= share <= 64

  var layers = List<Layer>(), open = size.cells(), unused = (u64(1) << fits.size) - 1
  for cards_below in reverse 0..depth {
    var best = Layer { card: 0, pose: 0 }, best_cost = Int.max_value(), ties = 0
    grid.each_bit(unused, index => {
      for pose in 0..8 {
        if not size.allows(pose) { continue }
        cost = fits[index].cost(pose, open, share, cards_below)
        if cost > best_cost { continue }
        ties = if cost == best_cost { ties + 1 } else { 1 }
        best_cost = cost
        if rng.below(ties) == 0 { best = Layer { card: index, pose } }
      }
    })

    layers.push(best)
    open &= ~fits[best.card].solid[best.pose]
    unused &= ~grid.only(best.card)
  }

  layers
}

// A fault costs 2. A cell that's left open costs 1 while a lower card may still get it right.
inline fn Fit.cost(self, pose: Pose, open: Cells, share: Int, cards_below: Int) -> Int {
  shown = (open & @solid[pose]).count_ones()
  left = open.count_ones() - shown
  faults =
    (open & @wrong[pose]).count_ones() + max(share - shown, 0) + max(share * cards_below - left, 0)
  2 * faults + (if cards_below == 0 { 2 * left } else { left })
}
