// These read the code from the pages, as staff do.
import random
import ./grid { Grid }
import ./inks
import ./model
import ./paint { Color }
import ./puzzle { Puzzle }
import ./sheets { code_in, document, printed }
import ./stack { CardCount }

fn printed_code(deck: [Card]) -> Text {
  code_in(document(Puzzle.new(deck[0].size, copy deck, [])).utf8() else panic("it isn't UTF-8"))
}

fn both_faces(deck: [Card]) -> List<(model.Rows?, model.Rows?)> {
  deck.map(piece => (model.lay(piece, 0), model.lay(piece, 4)))
}

test "names and inks don't change the code" {
  expect code_in(printed("Day", inks.palette_of(["K=#aaaaaa"]))) == code_in(printed("Night"))
}

// The smallest ways in which two decks can differ. Paint that lands in a window is never printed.
type Change = front(Color) | back(Color) | window | order | one_fewer

test "two decks have the same code just if their cards look the same" (
  size: Grid,
  cards: CardCount,
  seed: Int,
  change: Change,
) {
  var rng = random.new(seed)
  deck = model.random_deck(size, cards, 3, edit rng)
  var other = copy deck
  index = rng.below(cards)
  piece = deck[index]
  cell = grid.cell_at(rng.below(size.height), rng.below(size.width))
  match change {
    :front(color) => other[index].front.set(cell, color)
    :back(color) => other[index].back.set(cell, color)
    :window => {
      solid = piece.solid ^ grid.only(cell)
      if card.is_one_piece(size.rim(), solid) { other[index] = Card { ..piece, solid } }
    }
    :order => other.swap(index, rng.below(cards))
    :one_fewer => _ = other.pop()
  }

  expect (printed_code(deck) == printed_code(other)) == (both_faces(deck) == both_faces(other))
}

test "blank cards of each size have a code of their own" {
  var codes = Set<Text>()
  for width in 2..=8 {
    for height in 2..=8 {
      piece = Card { size: Grid { width, height }, solid: 1, front: Paint {}, back: Paint {} }
      codes.add(printed_code([piece, piece]))
    }
  }

  expect codes.size == 49
}
