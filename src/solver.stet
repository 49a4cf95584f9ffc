// Finds the stacks that show a picture. It lays cards from the top down, and never lays one that
// would show a wrong cell, since nothing below could hide that.
import ./card { Card }
import ./grid { Cells, Grid, Pose }
import ./paint { Paint }
import ./stack { Layer, Stack, max_cards }

// One card beside one picture, with a lane for each pose. Colors are compared just once, here, so
// the search only has to follow which cells are still open.
pub data Fit { solid: [Cells; 8], wrong: [Cells; 8] }

// A pose that the grid doesn't allow covers nothing, so it's never laid.
pub fn Fit.new(piece: Card, picture: Paint) -> Fit {
  claim result.describes(piece, picture)

  var fit = Fit { solid: [0; 8], wrong: [0; 8] }
  for pose in 0..8 {
    invariant every done in 0..pose { fit.describes_pose(piece, picture, done) }
    invariant every later in pose..8 { fit.solid[later] == 0 and fit.wrong[later] == 0 }

    if not piece.size.allows(pose) { continue }
    view = piece.view(pose)
    fit.solid[pose] = view.solid
    fit.wrong[pose] = view.solid & view.paint.differences(picture)
    prove every cell in 0..64 { view.color(cell) == piece.seen(pose, cell) }
    prove fit.describes_pose(piece, picture, pose)
  }

  fit
}

// In each pose, the fit has the spots where the card is seen, and those where its color is wrong.
pub spec fn Fit.describes(self, piece: Card, picture: Paint) -> Bool {
  every pose in 0..8 { @describes_pose(piece, picture, pose) }
}

spec fn Fit.describes_pose(self, piece: Card, picture: Paint, pose: Pose) -> Bool {
  every cell in 0..64 {
    seen = piece.seen(pose, cell)
    grid.has(@solid[pose], cell) == (seen is not none)
      and grid.has(@wrong[pose], cell) == (seen is not none and seen != picture.color(cell))
  }
}

// Returns a bit for each pose in which the card shows something, and nothing that's wrong.
inline fn Fit.poses_under(self, open: Cells) -> u64 {
  claim result < 256
  claim every pose in 0..8 {
    grid.has(result, pose) == (@wrong[pose] & open == 0 and @solid[pose] & open != 0)
  }

  var poses: u64 = 0
  for pose in 0..8 {
    poses |= if (@wrong[pose] & open == 0) & (@solid[pose] & open != 0) {
      u64(1) << pose
    } else {
      0
    }
  }

  poses
}

// A search stops when it has found `stacks`, or has tried to extend `steps` partial stacks. It
// leaves out stacks that have more than `cards`.
pub data Limits { stacks: Int, steps: Int, cards: Int = max_cards }

// The stacks have no completely hidden cards. If the search was exhaustive, there are no others.
pub data Findings { stacks: List<Stack> = [], steps: Int = 0, is_exhaustive: Bool = true }

pub fn solve(size: Grid, fits: [Fit], limits: Limits) -> Findings {
  require fits.size <= max_cards

  var search = Search { fits, limits }
  search.extend(size.cells(), (u64(1) << fits.size) - 1)
  search.findings
}

type Search { fits: [Fit], limits: Limits, laid: Stack = [], findings: Findings = Findings {} }

// Tries every way to cover the open cells with the cards that have a bit in `unused`.
simd fn Search.extend(edit self, open: Cells, unused: u64) {
  if @findings.stacks.size >= @limits.stacks {
    @findings.is_exhaustive = false
    return
  }

  if open == 0 {
    @findings.stacks.push(@laid)
    return
  }

  if @findings.steps >= @limits.steps or @laid.size >= @limits.cards {
    @findings.is_exhaustive = false
    return
  }

  @findings.steps += 1
  fits = @fits
  each_layer_under(fits, open, unused, layer => @lay(layer, open, unused))
}

inline fn Search.lay(edit self, layer: Layer, open: Cells, unused: u64) {
  @laid.push(layer)
  @extend(open & ~@fits[layer.card].solid[layer.pose], unused & ~grid.only(layer.card))
  _ = @laid.pop()
}

inline fn each_layer_under(fits: [Fit], open: Cells, unused: u64, visit: fn(Layer)) {
  grid.each_bit(unused, index => {
    grid.each_bit(fits[index].poses_under(open), pose => visit(Layer { card: index, pose }))
  })
}
