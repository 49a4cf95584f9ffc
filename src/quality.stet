// The rules in README.md about what the designer may hand over. They're checked on the finished
// cards, and share no arithmetic with the designer, so that a slip there can't change them too.
import ./card { Card }
import ./grid { Grid }
import ./stack { Layer }

// At least an eighth of a card is windows, and at least a quarter is solid.
pub fn is_balanced(piece: Card) -> Bool {
  (solid, area) = (piece.solid.count_ones(), piece.size.width * piece.size.height)
  8 * (area - solid) >= area and 4 * solid >= area
}

// Each card shows at least half of an even split of the picture.
pub fn is_shared_fairly(deck: [Card], plan: [Layer], size: Grid) -> Bool {
  var open = size.cells()
  for layer in plan {
    shown = open & size.place(deck[layer.card].solid, layer.pose)
    if 2 * plan.size * shown.count_ones() < size.width * size.height { return false }
    open &= ~shown
  }

  true
}
