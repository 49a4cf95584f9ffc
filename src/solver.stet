// Finds the stacks that show a picture. It lays cards from the top down, and never lays one that
// would show a wrong cell, since nothing below could hide that.
import ./card { Card }
import ./grid { Cell, Cells, Grid, Pose }
import ./paint { Paint }
import ./stack { Layer, Stack, can_be_built, color_seen, is_answer, max_cards, without_hidden }

part proofs/search, proofs/solutions

// One card beside one picture, with a lane for each pose. Colors are compared just once, here, so
// the search only has to follow which cells are still open.
pub data Fit { solid: [Cells; 8], wrong: [Cells; 8] }

// A pose that the grid doesn't allow covers nothing, so it's never laid.
pub fn Fit.new(piece: Card, picture: Paint) -> Fit {
  claim result.describes(piece, picture)

  var fit = Fit { solid: [0; 8], wrong: [0; 8] }
  for pose in 0..8 {
    invariant every done in 0..pose { fit.describes_pose(piece, picture, done) }

    if not piece.size.allows(pose) { continue }
    view = piece.view(pose)
    fit.solid[pose] = view.solid
    fit.wrong[pose] = view.solid & view.paint.differences(picture)
    prove fit.describes_pose(piece, picture, pose)
  }

  fit
}

// In each pose, the fit has the spots where the card is seen, and those where its color is wrong.
pub spec fn Fit.describes(self, piece: Card, picture: Paint) -> Bool {
  every pose in 0..8 { @describes_pose(piece, picture, pose) }
}

spec fn Fit.describes_pose(self, piece: Card, picture: Paint, pose: Pose) -> Bool {
  every cell in 0..64 {
    seen = piece.seen(pose, cell)
    grid.has(@solid[pose], cell) == (seen is not none)
      and grid.has(@wrong[pose], cell) == (seen is not none and seen != picture.color(cell))
  }
}

// Returns a bit for each pose in which the card shows something, and nothing that's wrong.
inline fn Fit.poses_under(self, open: Cells) -> u64 {
  claim result < 256
  claim every pose in 0..8 { grid.has(result, pose) == @fits_under(open, pose) }

  var poses: u64 = 0
  for pose in 0..8 {
    poses |= if (@wrong[pose] & open == 0) & (@solid[pose] & open != 0) {
      u64(1) << pose
    } else {
      0
    }
  }

  poses
}

// A search stops when it has found `stacks`, or has tried to extend `steps` partial stacks. It
// leaves out stacks that have more than `cards`.
pub data Limits { stacks: Int, steps: Int, cards: Int = max_cards }

// The stacks have no completely hidden cards. If a limit made the search skip some, then those have
// at least `shortest_skipped` cards.
pub data Findings { stacks: List<Stack> = [], steps: Int = 0, shortest_skipped: Int? = none }

pub fn Findings.is_exhaustive(self) -> Bool { @shortest_skipped is none }

// Says whether every stack of this many cards, or fewer, was either found or excluded.
pub fn Findings.covers(self, cards: Int) -> Bool {
  if @shortest_skipped is some(shortest) { cards < shortest } else { true }
}

inline fn Findings.skip(edit self, cards: Int) {
  if @covers(cards) { @shortest_skipped = cards }
}

pub spec fn Findings.is_true_of(self, size: Grid, fits: [Fit]) -> Bool {
  are_solutions(size, fits, @stacks) and every layers: Stack {
    if @covers(layers.size) and is_solution(size, fits, layers) { @stacks.has(layers) }
  }
}

pub fn solve(size: Grid, fits: [Fit], limits: Limits) -> Findings {
  require fits.size <= max_cards
  claim result.is_true_of(size, fits)

  var search = Search { size, fits, limits }
  unused = (u64(1) << fits.size) - 1
  search.extend(size.cells(), unused)
  search.findings
}

type Search {
  size: Grid,
  fits: [Fit],
  limits: Limits,
  laid: Stack = [],
  findings: Findings = Findings {},
}

// Tries every way to cover the open cells with the cards that have a bit in `unused`.
simd fn Search.extend(edit self, open: Cells, unused: u64) {
  proved require @is_at(open, unused), @is_new(@laid)
  claim @has_explored(old self, @laid)

  if @findings.stacks.size >= @limits.stacks {
    @findings.skip(@laid.size)
    return
  }

  if open == 0 {
    proof nothing_lies_under_a_solution(@size, @fits, @laid)
    @findings.stacks.push(@laid)
    return
  }

  if @findings.steps >= @limits.steps or @laid.size >= @limits.cards {
    @findings.skip(@laid.size + 1)
    return
  }

  @findings.steps += 1

  // The invariants say that every solution is found unless it goes on by one of the layers that are
  // left. Their terms are in proofs/search.stet.
  var cards = unused
  proof all_are_left(self, open, unused)
  while cards != 0 {
    invariant @follows(old self, @laid), cards & ~unused == 0
    invariant @has_left(Choices { cards })  // The inner loop narrows this to one card's poses.

    spec cards_before = cards
    card = pop_bit(edit cards)
    fitting = @fits[card].poses_under(open)
    var poses = fitting
    proof misfits_are_skipped(self, open, unused, cards_before, Choices { cards, card, poses })
    while poses != 0 {
      invariant @follows(old self, @laid), poses & ~fitting == 0
      invariant @has_left(Choices { cards, card, poses })

      spec before = self
      spec left = Choices { cards, card, poses }
      layer = Layer { card, pose: pop_bit(edit poses) }
      proof is_untried(self, left, layer)
      @lay(layer, open, unused)
      proof one_is_tried(old self, before, self, layer, left, Choices { cards, card, poses })
    }
  }
}

inline fn Search.lay(edit self, layer: Layer, open: Cells, unused: u64) {
  proved require @is_at(open, unused), @is_new(@laid + [layer])
  proved require grid.has(unused, layer.card), @fits[layer.card].fits_under(open, layer.pose)
  claim @has_explored(old self, @laid + [layer])

  @laid.push(layer)
  @extend(open & ~@fits[layer.card].solid[layer.pose], unused & ~grid.only(layer.card))
  _ = @laid.pop()
}

// Clears the lowest bit that's set, and returns its number.
inline fn pop_bit(edit bits: u64) -> Cell {
  require bits != 0
  claim grid.has(old bits, result) by bits
  claim bits == old bits & ~grid.only(result) by bits
  claim every k in 0..64 { grid.has(bits, k) == (grid.has(old bits, k) and k != result) } by bits

  lowest = bits.trailing_zeros()
  bits &= bits - 1
  lowest
}

// The rest says what the search finds, first in its own masks and then as a visitor sees it.

// Says whether the card shows something in this pose, and nothing that's wrong.
spec fn Fit.fits_under(self, open: Cells, pose: Pose) -> Bool {
  @wrong[pose] & open == 0 and @solid[pose] & open != 0
}

// Returns the cells that none of these layers covers.
spec fn open_under(size: Grid, fits: [Fit], layers: [Layer]) -> Cells {
  bottom = layers.last() else return size.cells()
  open = open_under(size, fits, layers[..layers.size - 1])
  if bottom.card < fits.size { open & ~fits[bottom.card].solid[bottom.pose] } else { open }
}

// Each layer is another card, and fits under those above it.
spec fn is_well_laid(size: Grid, fits: [Fit], layers: [Layer]) -> Bool {
  bottom = layers.last() else return true
  above = layers[..layers.size - 1]
  is_well_laid(size, fits, above)
    and bottom.card < fits.size
    and (every layer in above { layer.card != bottom.card })
    and fits[bottom.card].fits_under(open_under(size, fits, above), bottom.pose)
}

pub spec fn is_solution(size: Grid, fits: [Fit], layers: [Layer]) -> Bool {
  is_well_laid(size, fits, layers) and open_under(size, fits, layers) == 0
}

spec fn are_solutions(size: Grid, fits: [Fit], stacks: [Stack]) -> Bool {
  every i in 0..stacks.size {
    is_solution(size, fits, stacks[i]) and every earlier in 0..i { stacks[earlier] != stacks[i] }
  }
}

pub spec fn are_fits(fits: [Fit], deck: [Card], size: Grid, picture: Paint) -> Bool {
  fits.size == deck.size
    and every i in 0..deck.size { deck[i].size == size and fits[i].describes(deck[i], picture) }
}

// These two tie the search's masks to what a visitor sees: its solutions are just the answers that
// have no hidden cards.
pub proof fn solution_is_an_answer(
  fits: [Fit],
  deck: [Card],
  size: Grid,
  picture: Paint,
  layers: [Layer],
) {
  require are_fits(fits, deck, size, picture), is_solution(size, fits, layers)
  claim is_answer(deck, layers, size, picture), without_hidden(deck, layers) == layers

  well_laid_is_right_so_far(fits, deck, size, picture, layers)
  open_cells_show_the_table(fits, deck, size, picture, layers)
}

pub proof fn answer_is_a_solution(
  fits: [Fit],
  deck: [Card],
  size: Grid,
  picture: Paint,
  layers: [Layer],
) {
  require are_fits(fits, deck, size, picture), is_answer(deck, layers, size, picture)
  claim is_solution(size, fits, without_hidden(deck, layers))

  open_cells_show_the_table(fits, deck, size, picture, layers)
  right_so_far_is_well_laid(fits, deck, size, picture, layers)
  shares_a_cell(open_under(size, fits, layers), open_under(size, fits, layers))
}
