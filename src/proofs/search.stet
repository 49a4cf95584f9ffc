// Why the search finds every solution, once each, and nothing else.
part of solver

// The search's two masks are those of the cards that it has laid, and all is well so far.
spec fn Search.is_at(self, open: Cells, unused: u64) -> Bool {
  is_well_laid(@size, @fits, @laid)
    and open == open_under(@size, @fits, @laid)
    and (every card in 0..64 {
      grid.has(unused, card) == (card < @fits.size and every layer in @laid { layer.card != card })
    })
    and are_solutions(@size, @fits, @findings.stacks)
}

// No stack that has been found begins with these layers.
spec fn Search.is_new(self, top: [Layer]) -> Bool {
  every found in @findings.stacks { not top.is_prefix_of(found) }
}

// All that has happened since `before` is that solutions which begin with `top` were found, or that
// the search gave up.
spec fn Search.follows(self, before: Search, top: [Layer]) -> Bool {
  (stacks, earlier) = (@findings.stacks, before.findings.stacks)
  @size == before.size
    and @fits == before.fits
    and @laid == before.laid
    and (if before.findings.shortest_skipped is some(cards) { not @findings.covers(cards) })
    and earlier.is_prefix_of(stacks)
    and (every i in earlier.size..stacks.size { top.is_prefix_of(stacks[i]) })
    and are_solutions(@size, @fits, stacks)
}

spec fn Search.has_explored(self, before: Search, top: [Layer]) -> Bool {
  @follows(before, top) and every layers: Stack {
    if @findings.covers(layers.size)
        and is_solution(@size, @fits, layers)
        and top.is_prefix_of(layers) {
      @findings.stacks.has(layers)
    }
  }
}

// The layers that have yet to be tried next: any pose of some cards, and some poses of one more.
data Choices { cards: u64, card: Cell = 0, poses: u64 = 0 }

spec fn Choices.has(self, layer: Layer) -> Bool {
  grid.has(@cards, layer.card) or (layer.card == @card and grid.has(@poses, layer.pose))
}

// These layers go on from those that are laid, by a choice that has been tried.
spec fn Search.has_tried(self, layers: [Layer], left: Choices) -> Bool {
  layers.size > @laid.size and not left.has(layers[@laid.size])
}

spec fn Search.has_left(self, left: Choices) -> Bool {
  (every found in @findings.stacks {
    if @laid.is_prefix_of(found) { @has_tried(found, left) }
  })
    and every layers: Stack {
      if @findings.covers(layers.size)
          and is_solution(@size, @fits, layers)
          and @laid.is_prefix_of(layers)
          and @has_tried(layers, left) {
        @findings.stacks.has(layers)
      }
    }
}

// A solution can only go on from its top layers by an unused card that fits.
proof fn next_layer_fits(size: Grid, fits: [Fit], top: [Layer], layers: [Layer]) {
  require is_well_laid(size, fits, layers), top.is_prefix_of(layers), top.size < layers.size

  spec next = layers[top.size]
  claim next.card < fits.size, every layer in top { layer.card != next.card }
  claim fits[next.card].fits_under(open_under(size, fits, top), next.pose)
}

proof fn nothing_lies_under_a_solution(size: Grid, fits: [Fit], top: [Layer]) {
  require is_solution(size, fits, top)
  claim every layers: Stack {
    if is_solution(size, fits, layers) and top.is_prefix_of(layers) { layers == top }
  } by {
    if top.size < layers.size { next_layer_fits(size, fits, top, layers) }
  }
}

proof fn all_are_left(search: Search, open: Cells, unused: u64) {
  require search.is_at(open, unused), search.is_new(search.laid)
  claim search.has_left(Choices { cards: unused })

  prove every layers: Stack {
    if is_solution(search.size, search.fits, layers) and search.laid.is_prefix_of(layers) {
      not search.has_tried(layers, Choices { cards: unused })
    }
  } by {
    if search.laid.size < layers.size {
      next_layer_fits(search.size, search.fits, search.laid, layers)
    }
  }
}

proof fn misfits_are_skipped(search: Search, open: Cells, unused: u64, cards: u64, left: Choices) {
  require search.is_at(open, unused), search.has_left(Choices { cards })
  require grid.has(cards, left.card), left.card < search.fits.size
  require every k in 0..64 {
    grid.has(left.cards, k) == (grid.has(cards, k) and k != left.card)
  }

  require every pose in 0..8 {
    grid.has(left.poses, pose) == search.fits[left.card].fits_under(open, pose)
  }

  claim search.has_left(left)

  prove every layers: Stack {
    if is_solution(search.size, search.fits, layers)
        and search.laid.is_prefix_of(layers)
        and search.has_tried(layers, left) {
      search.has_tried(layers, Choices { cards })
    }
  } by {
    next_layer_fits(search.size, search.fits, search.laid, layers)
  }
}

proof fn is_untried(search: Search, left: Choices, layer: Layer) {
  require search.has_left(left), left.has(layer)
  claim search.is_new(search.laid + [layer])
}

proof fn one_is_tried(
  start: Search,
  before: Search,
  after: Search,
  layer: Layer,
  was: Choices,
  left: Choices,
) {
  require before.follows(start, before.laid), before.has_left(was)
  require after.has_explored(before, before.laid + [layer])
  require every other: Layer { left.has(other) == (was.has(other) and other != layer) }
  claim after.follows(start, after.laid), after.has_left(left)
}
