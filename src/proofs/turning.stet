// Why turning a whole stack turns what it shows, and changes nothing else.
part of stack

proof fn turning_moves_a_layer(deck: [Card], layer: Layer, size: Grid, quarters: Quarters) {
  require all_have_size(deck, size), size.allows(quarters)

  spec moved = Layer { ..layer, pose: grid.turned(layer.pose, quarters) }
  claim every spot in 0..64 {
    moved.seen(deck, spot) == layer.seen(deck, size.origin(quarters, spot))
  } by {
    size.turning_can_be_undone(quarters, spot)
    if size.allows(layer.pose) { size.turns_add_up(layer.pose, quarters, spot) }
  }
}

proof fn turning_moves_the_colors(deck: [Card], layers: [Layer], size: Grid, quarters: Quarters) {
  require all_have_size(deck, size), size.allows(quarters)
  claim every spot in 0..64 {
    color_seen(deck, after_turning(layers, quarters), spot)
      == color_seen(deck, layers, size.origin(quarters, spot))
  }

  if layers.last() is some(bottom) {
    spec above = layers[..layers.size - 1]
    prove after_turning(layers, quarters)[..above.size] == after_turning(above, quarters)
    turning_moves_the_colors(deck, above, size, quarters)
    turning_moves_a_layer(deck, bottom, size, quarters)
  }
}

proof fn turning_hides_the_same_cards(
  deck: [Card],
  layers: [Layer],
  size: Grid,
  quarters: Quarters,
) {
  require all_have_size(deck, size), size.allows(quarters)
  claim without_hidden(deck, after_turning(layers, quarters))
    == after_turning(without_hidden(deck, layers), quarters)

  if layers.last() is some(bottom) {
    spec above = layers[..layers.size - 1]
    prove after_turning(layers, quarters)[..above.size] == after_turning(above, quarters)
    turning_hides_the_same_cards(deck, above, size, quarters)
    turning_keeps_a_layer_hidden(deck, above, bottom, size, quarters)
  }
}

proof fn turning_keeps_a_layer_hidden(
  deck: [Card],
  above: [Layer],
  layer: Layer,
  size: Grid,
  quarters: Quarters,
) {
  require all_have_size(deck, size), size.allows(quarters)

  spec moved = Layer { ..layer, pose: grid.turned(layer.pose, quarters) }
  claim moved.is_hidden(deck, after_turning(above, quarters)) == layer.is_hidden(deck, above)

  turning_moves_the_colors(deck, above, size, quarters)
  turning_moves_a_layer(deck, layer, size, quarters)
  if moved.is_hidden(deck, after_turning(above, quarters)) {
    prove every spot in 0..64 {
      layer.seen(deck, spot) is none or color_seen(deck, above, spot) is not none
    } by {
      size.turning_can_be_undone(quarters, spot)
    }
  }
}
