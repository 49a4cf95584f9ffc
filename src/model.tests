// A slow model of stacking, written from the spec's words, and random decks to try it on. It turns
// and flips lists of rows, and uses none of the program's shifts and masks.
import random { Rng }
import ./card { Card }
import ./grid { Grid }
import ./paint { Color, Paint }
import ./pictures { Gallery, Picture }
import ./stack { Layer, Stack }

// A window is none.
pub type Rows = List<List<Color?>>

pub fn rows_of(size: Grid, face: Paint, solid: u64 = u64.max_value()) -> Rows {
  List.filled_by(size.height, row => List.filled_by(size.width, column => {
    cell = 8 * row + column
    if (solid >> cell) & 1 == 1 { some(face.color(cell)) } else { none }
  }))
}

// Returns none if the card doesn't line up with the others.
pub fn lay(piece: Card, pose: Int) -> Rows? {
  var rows = rows_of(piece.size, piece.front, piece.solid)
  if pose >= 4 {
    rows = rows_of(piece.size, piece.back, piece.solid).map(row => row.reversed())
  }

  for _ in 0..pose % 4 {
    rows = List.filled_by(rows[0].size, column => rows.reversed().map(row => row[column]))
  }

  if rows.size == piece.size.height { rows } else { none }
}

// Returns what's seen from above, and the stack without its completely hidden cards.
pub fn look(deck: [Card], layers: [Layer]) -> (Rows, Stack) {
  var seen = rows_of(deck[0].size, Paint {}, 0), visible = List<Layer>()
  for layer in layers {
    for row, colors in lay(deck[layer.card], layer.pose) else panic("it doesn't line up") {
      for column, color in colors {
        if seen[row][column] is none and color is not none {
          seen[row][column] = color
          visible.push_unique(layer)
        }
      }
    }
  }

  (seen, visible)
}

// Returns the whole stack after each number of quarter turns, from none to three.
pub fn turns_of(layers: [Layer]) -> List<Stack> {
  List.filled_by(4, quarters => layers.map(layer => {
    unturned = if layer.pose >= 4 { 4 } else { 0 }
    Layer { ..layer, pose: unturned + (layer.pose + quarters) % 4 }
  }))
}

// Builds every stack there is, and gives up on none of them early.
pub fn all_stacks(deck: [Card]) -> List<Stack> {
  var stacks: List<Stack> = [[]], next = 0
  while next < stacks.size {
    for index, piece in deck {
      if stacks[next].any(layer => layer.card == index) { continue }
      for pose in 0..8 {
        if lay(piece, pose) is not none {
          stacks.push(stacks[next] + [Layer { card: index, pose }])
        }
      }
    }

    next += 1
  }

  stacks
}

pub fn answers(deck: [Card], picture: Paint) -> Set<Stack> {
  target = rows_of(deck[0].size, picture)
  var found = Set<Stack>()
  for layers in all_stacks(deck) {
    (seen, visible) = look(deck, layers)
    if seen == target { found.add(visible) }
  }

  found
}

pub type Few = Int where 2 <= it <= 3

// Small grids and two colors make it likely that several stacks show the same picture.
pub data SmallWorld { width: Few, height: Few, cards: Few, seed: Int }

// Returns a deck, and what one of its stacks shows. That's white where the stack has a gap, so it
// may have no answer.
pub fn SmallWorld.deal(self) -> (List<Card>, Paint) {
  size = Grid { width: @width, height: @height }
  var rng = random.new(@seed), picture = Paint {}
  deck = random_deck(size, @cards, 1, edit rng)
  var layers = List.filled_by(@cards, index => Layer { card: index, pose: 2 * rng.below(4) })
  rng.shuffle(edit layers)
  for row, colors in look(deck, layers).0 {
    for column, color in colors { picture.set(8 * row + column, color else :white) }
  }

  (deck, picture)
}

// Deals whole cards that are mostly solid. One plane gives them two colors, and three give eight.
pub fn random_deck(size: Grid, cards: Int, planes: Int, edit rng: Rng) -> List<Card> {
  var deck = List<Card>()
  while deck.size < cards {
    solid = (rng.next() | rng.next()) & size.cells()
    if not card.is_one_piece(size.rim(), solid) { continue }
    front = speckles(size, planes, edit rng)
    back = speckles(size, planes, edit rng)
    deck.push(Card { size, solid, front, back })
  }

  deck
}

fn speckles(size: Grid, planes: Int, edit rng: Rng) -> Paint {
  var face = Paint {}
  for k in 0..planes { face.planes[k] = rng.next() & size.cells() }
  face
}

// Pictures in random colors have little in common, so they're the hardest to fit on one deck.
pub fn noise(size: Grid, count: Size, seed: Int) -> Gallery {
  var rng = random.new(seed), made = List<Picture>()
  for number in 1..=count {
    made.push(Picture { name: "noise {number}", paint: speckles(size, 3, edit rng) })
  }

  Gallery { size, pictures: made }
}

// Five plain colors need more cells than two cards have.
pub const plains = "r:\nRR\nRR\no:\nOO\nOO\ny:\nYY\nYY\ng:\nGG\nGG\nb:\nBB\nBB"

pub const two_by_two = Grid { width: 2, height: 2 }

// Takes four letters in reading order.
pub fn small_paint(letters: Str) -> Paint {
  var face = Paint {}
  for i, letter in letters.bytes {
    face.set([0, 1, 8, 9][i], Color.all.first_where(color => color.letter == letter) else :white)
  }

  face
}

// A space is a window.
pub fn small_card(front: Str, back: Str) -> Card {
  var solid: u64 = 0
  for i, letter in front.bytes {
    if letter != ' ' { solid |= u64(1) << [0, 1, 8, 9][i] }
  }

  Card { size: two_by_two, solid, front: small_paint(front), back: small_paint(back) }
}

// Icons are blocks of a few colors on a plain background. They have much in common, so their stacks
// share faces, tie in their votes and have many rivals.
pub fn icons(size: Grid, count: Size, seed: Int) -> Gallery {
  var rng = random.new(seed)
  made = List.filled_by(count, i => Picture { name: "icon {i}", paint: icon(size, edit rng) })
  Gallery { size, pictures: made }
}

fn icon(size: Grid, edit rng: Rng) -> Paint {
  background: Color = if rng.chance(0.75) { :white } else { :blue }
  palette = rng.sample(Color.all, 3)
  var rows = List.filled(size.height, List.filled(size.width, background))
  for _ in 0..rng.between(4, 7) {
    (top, left) = (rng.below(size.height), rng.below(size.width))
    (bottom, right) = (rng.between(top + 1, size.height), rng.between(left + 1, size.width))
    color = palette[rng.below(3)]
    for row in top..bottom { rows[row][left..right].fill(color) }
  }

  is_mirrored = rng.chance(0.4)
  var painted = Paint {}
  for row, colors in rows {
    for column in 0..size.width {
      source = if is_mirrored { min(column, size.width - 1 - column) } else { column }
      painted.set(8 * row + column, colors[source])
    }
  }

  painted
}
