// Why judging the merged cards by their letters judges the real ones by their inks.
part of lookalikes

spec fn merged_color(seen: Color?, palette: Palette) -> Color? {
  if seen is some(color) { palette.lookalike(color) } else { none }
}

spec fn is_merged(after: Card, before: Card, palette: Palette) -> Bool {
  after.size == before.size and every pose in 0..8 {
    every spot in 0..64 {
      after.seen(pose, spot) == merged_color(before.seen(pose, spot), palette)
    }
  }
}

spec fn all_merged(deck: [Card], merged_deck: [Card], palette: Palette) -> Bool {
  merged_deck.size == deck.size
    and every i in 0..deck.size { is_merged(merged_deck[i], deck[i], palette) }
}

proof fn merging_keeps_the_inks(
  deck: [Card],
  merged_deck: [Card],
  layers: [Layer],
  palette: Palette,
) {
  require all_merged(deck, merged_deck, palette)
  claim every spot in 0..64 {
    color_seen(merged_deck, layers, spot) == merged_color(color_seen(deck, layers, spot), palette)
  }

  if layers.size > 0 {
    merging_keeps_the_inks(deck, merged_deck, layers[..layers.size - 1], palette)
  }
}

proof fn merging_hides_the_same_cards(
  deck: [Card],
  merged_deck: [Card],
  layers: [Layer],
  palette: Palette,
) {
  require all_merged(deck, merged_deck, palette)
  claim without_hidden(merged_deck, layers) == without_hidden(deck, layers)

  if layers.size > 0 {
    merging_keeps_the_inks(deck, merged_deck, layers[..layers.size - 1], palette)
    merging_hides_the_same_cards(deck, merged_deck, layers[..layers.size - 1], palette)
  }
}
