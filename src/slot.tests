test "a slot holds its layer, and is a bit of its card's byte" (layer: Layer) {
  packed = of(layer.card, layer.pose)
  expect layer_in(packed) == layer and packed >> 3 == layer.card
}
