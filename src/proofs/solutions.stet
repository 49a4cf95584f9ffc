// Why the search's solutions are the answers, a layer at a time from the top.
part of solver

// The table may still show through, but no card shows a wrong color.
spec fn is_right_so_far(deck: [Card], layers: [Layer], size: Grid, picture: Paint) -> Bool {
  can_be_built(deck, layers, size) and every spot in 0..64 {
    color_seen(deck, layers, spot) is none or color_seen(deck, layers, spot) == picture.color(spot)
  }
}

proof fn shares_a_cell(one: Cells, other: Cells) {
  claim (one & other == 0)
    == every spot in 0..64 { not (grid.has(one, spot) and grid.has(other, spot)) } by bits
}

proof fn removes_nothing(open: Cells, solid: Cells) {
  claim if solid & open == 0 { open & ~solid == open } by bits
}

proof fn open_cells_show_the_table(
  fits: [Fit],
  deck: [Card],
  size: Grid,
  picture: Paint,
  layers: [Layer],
) {
  require are_fits(fits, deck, size, picture)
  claim every spot in 0..64 {
    grid.has(open_under(size, fits, layers), spot)
      == (size.contains(spot) and color_seen(deck, layers, spot) is none)
  }

  claim every spot in 0..64 {
    size.contains(spot) or color_seen(deck, layers, spot) is none
  }

  if layers.last() is some(bottom) {
    open_cells_show_the_table(fits, deck, size, picture, layers[..layers.size - 1])
    if bottom.card < fits.size {
      prove fits[bottom.card].describes_pose(deck[bottom.card], picture, bottom.pose)
    }
  }
}

// What the search's two tests of a layer mean.
proof fn layer_fits(
  fits: [Fit],
  deck: [Card],
  size: Grid,
  picture: Paint,
  above: [Layer],
  layer: Layer,
) {
  require are_fits(fits, deck, size, picture), layer.card < fits.size

  spec fit = fits[layer.card]
  spec open = open_under(size, fits, above)
  claim (fit.solid[layer.pose] & open == 0) == layer.is_hidden(deck, above)
  claim (fit.wrong[layer.pose] & open == 0) == every spot in 0..64 {
    color_seen(deck, above, spot) is not none
      or layer.seen(deck, spot) is none
      or layer.seen(deck, spot) == picture.color(spot)
  }

  open_cells_show_the_table(fits, deck, size, picture, above)
  prove fit.describes_pose(deck[layer.card], picture, layer.pose)
  shares_a_cell(fit.wrong[layer.pose], open)
}

proof fn well_laid_is_right_so_far(
  fits: [Fit],
  deck: [Card],
  size: Grid,
  picture: Paint,
  layers: [Layer],
) {
  require are_fits(fits, deck, size, picture), is_well_laid(size, fits, layers)
  claim is_right_so_far(deck, layers, size, picture), without_hidden(deck, layers) == layers

  if layers.last() is some(bottom) {
    spec above = layers[..layers.size - 1]
    well_laid_is_right_so_far(fits, deck, size, picture, above)
    layer_fits(fits, deck, size, picture, above, bottom)
    prove size.allows(bottom.pose)
    prove can_be_built(deck, layers, size)
  }
}

proof fn right_so_far_is_well_laid(
  fits: [Fit],
  deck: [Card],
  size: Grid,
  picture: Paint,
  layers: [Layer],
) {
  require are_fits(fits, deck, size, picture), is_right_so_far(deck, layers, size, picture)

  spec visible = without_hidden(deck, layers)
  claim is_well_laid(size, fits, visible)
  claim open_under(size, fits, visible) == open_under(size, fits, layers)

  if layers.last() is some(bottom) {
    spec above = layers[..layers.size - 1]
    prove every spot in 0..64 {
      color_seen(deck, layers, spot) == (color_seen(deck, above, spot) else bottom.seen(deck, spot))
    }

    right_so_far_is_well_laid(fits, deck, size, picture, above)
    layer_fits(fits, deck, size, picture, above, bottom)
    if bottom.is_hidden(deck, above) {
      prove visible == without_hidden(deck, above)
      removes_nothing(open_under(size, fits, above), fits[bottom.card].solid[bottom.pose])
    } else {
      prove visible[..visible.size - 1] == without_hidden(deck, above)
    }
  }
}
