// Stacks of cards, and what they show. This is the slow and plain way, which checks the solver.
import ./card { Card }
import ./grid { Cell, Grid, Pose }
import ./paint { Color, Paint }

// Each card is named by a letter.
pub const max_cards = 26

pub type CardIndex = Int where 0 <= it < max_cards
pub type CardCount = Int where 2 <= it <= max_cards

pub data Layer { card: CardIndex, pose: Pose }

// The top card comes first.
pub type Stack = List<Layer>

pub fn card_name(index: CardIndex) -> Text { "{Char(u8('A' + index))}" }

// Returns a label such as C5. It's printed on the edge that this pose brings to the top.
pub fn Layer.label(self) -> Text { "{card_name(@card)}{@pose + 1}" }

// Turns the whole stack clockwise.
pub fn turned(layers: [Layer], quarters: Size) -> Stack {
  layers.map(layer => Layer { ..layer, pose: grid.turned(layer.pose, quarters) })
}

// Says whether the stack can be built from one deck, and has the picture's color in every cell.
pub fn shows(deck: [Card], layers: [Layer], size: Grid, picture: Paint) -> Bool {
  for i, layer in layers {
    if layers[..i].any(above => above.card == layer.card) { return false }
  }

  views = layers.map(layer => deck[layer.card].view(layer.pose))
  for row in 0..size.height {
    for column in 0..size.width {
      cell = grid.cell_at(row, column)
      nearest = views.first_where(view => grid.has(view.solid, cell)) else return false
      if nearest.paint.color(cell) != picture.color(cell) { return false }
    }
  }

  true
}
