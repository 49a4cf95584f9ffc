// Why the check of an answer only has to look at the first solid card in each cell.
part of stack

proof fn nearest_card_is_seen(deck: [Card], layers: [Layer], views: [View], spot: Cell) {
  require views.size == layers.size
  require every i in 0..layers.size { views[i].color(spot) == layers[i].seen(deck, spot) }
  claim color_seen(deck, layers, spot)
    == if views.find_where(view => grid.has(view.solid, spot)) is some(i) {
      views[i].color(spot)
    } else {
      none
    }

  if layers.size > 0 {
    nearest_card_is_seen(deck, layers[..layers.size - 1], views[..layers.size - 1], spot)
  }
}
