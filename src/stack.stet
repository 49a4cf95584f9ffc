// Stacks of cards, and what they show. This is the slow and plain way, which checks the solver.
import ./card { Card, View }
import ./grid { Cell, Grid, Pose, Quarters }
import ./paint { Color, Paint }

part proofs/stack, proofs/turning

// Each card is named by a letter.
pub const max_cards = 26

pub type CardIndex = Int where 0 <= it < max_cards
pub type CardCount = Int where 2 <= it <= max_cards

pub data Layer { card: CardIndex, pose: Pose }

// The top card comes first.
pub type Stack = List<Layer>

pub fn card_name(index: CardIndex) -> Text { "{Char(u8('A' + index))}" }

// Returns a label such as C5. It's printed on the edge that this pose brings to the top.
pub fn Layer.label(self) -> Text { "{card_name(@card)}{@pose + 1}" }

// Turns the whole stack clockwise.
pub fn turned(layers: [Layer], quarters: Size) -> Stack {
  layers.map(layer => Layer { ..layer, pose: grid.turned(layer.pose, quarters) })
}

// Says whether the stack can be built from one deck, and has the picture's color in every cell.
pub fn shows(deck: [Card], layers: [Layer], size: Grid, picture: Paint) -> Bool {
  proved require all_have_size(deck, size)
  claim result == is_answer(deck, layers, size, picture)

  for i, layer in layers {
    invariant can_be_built(deck, layers[..i], size)

    if layer.card >= deck.size or not size.allows(layer.pose) { return false }
    if layers[..i].any(above => above.card == layer.card) { return false }
  }

  views = layers.map(layer => deck[layer.card].view(layer.pose))
  for cell in 0..64 {
    invariant every spot in 0..cell {
      if size.contains(spot) { color_seen(deck, layers, spot) == picture.color(spot) }
    }

    if not grid.has(size.cells(), cell) { continue }
    proof nearest_card_is_seen(deck, layers, views, cell)
    nearest = views.find_where(view => grid.has(view.solid, cell)) else return false
    if views[nearest].paint.color(cell) != picture.color(cell) { return false }
  }

  true
}

// The rest says, in the spec's words, what the claims about answers and marks mean.

pub spec fn all_have_size(deck: [Card], size: Grid) -> Bool {
  every piece in deck { piece.size == size }
}

// Each layer is a different card of the deck, and lines up with the others.
pub spec fn can_be_built(deck: [Card], layers: [Layer], size: Grid) -> Bool {
  every i in 0..layers.size {
    layers[i].card < deck.size
      and size.allows(layers[i].pose)
      and every above in 0..i { layers[above].card != layers[i].card }
  }
}

pub spec fn Layer.seen(self, deck: [Card], spot: Cell) -> Color? {
  if @card < deck.size { deck[@card].seen(@pose, spot) } else { none }
}

// Nearer cards hide farther ones. This is none where the table shows through.
pub spec fn color_seen(deck: [Card], layers: [Layer], spot: Cell) -> Color? {
  bottom = layers.last() else return none
  color_seen(deck, layers[..layers.size - 1], spot) else bottom.seen(deck, spot)
}

pub spec fn is_answer(deck: [Card], layers: [Layer], size: Grid, picture: Paint) -> Bool {
  can_be_built(deck, layers, size) and every spot in 0..64 {
    if size.contains(spot) { color_seen(deck, layers, spot) == picture.color(spot) }
  }
}

// A layer is completely hidden if the cards above it cover all of its solid cells.
pub spec fn Layer.is_hidden(self, deck: [Card], above: [Layer]) -> Bool {
  every spot in 0..64 {
    @seen(deck, spot) is none or color_seen(deck, above, spot) is not none
  }
}

pub spec fn without_hidden(deck: [Card], layers: [Layer]) -> [Layer] {
  claim result.size <= layers.size, every layer in result { layers.has(layer) }

  bottom = layers.last() else return []
  above = layers[..layers.size - 1]
  without_hidden(deck, above) + if bottom.is_hidden(deck, above) { [] } else { [bottom] }
}

pub spec fn after_turning(layers: [Layer], quarters: Quarters) -> [Layer] {
  layers.map(layer => Layer { ..layer, pose: grid.turned(layer.pose, quarters) })
}

// If a picture looks the same when it's turned, any answer can be turned too.
pub proof fn answer_can_be_turned(
  deck: [Card],
  layers: [Layer],
  size: Grid,
  picture: Paint,
  quarters: Quarters,
) {
  require all_have_size(deck, size), is_answer(deck, layers, size, picture)
  require picture.turns_into(picture, size, quarters)

  spec moved = after_turning(layers, quarters)
  claim is_answer(deck, moved, size, picture)
  claim without_hidden(deck, moved) == after_turning(without_hidden(deck, layers), quarters)

  turning_moves_the_colors(deck, layers, size, quarters)
  turning_hides_the_same_cards(deck, layers, size, quarters)
  prove every spot in 0..64 {
    if size.contains(spot) { color_seen(deck, moved, spot) == picture.color(spot) }
  } by {
    size.turning_can_be_undone(quarters, spot)
  }
}
