import random
import ./card { Card }
import ./inks
import ./model { small_card, small_paint, two_by_two }
import ./paint { Color, Paint }
import ./pictures { Picture }
import ./stack { CardCount, Layer }

pub fn document(puzzle: Puzzle, palette: Palette = Palette {}) -> List<u8> {
  var bytes = List<u8>()
  write(puzzle, palette, piece => bytes.extend(piece))
  bytes
}

// Returns the deck's code, which has to be the same on each face of a card and under both headings.
pub fn code_in(pages: Str) -> Text {
  codes = pages.split_text(`class="code"`).list()[1..].map(rest => {
    Text((rest.cut('>').1 else panic("a tag isn't closed")).cut('<').0)
  })

  expect codes.size == 2 * pages.count(`class="cutout"`) + 2
  expect codes.all(code => code == codes[0])
  expect codes[0].size == 6 and codes[0].bytes.all(byte => byte.is_letter() or byte.is_digit())
  codes[0]
}

fn printed(name: Str, palette: Palette = Palette {}) -> Text {
  deck = [small_card("RG  ", "KK  "), small_card("YYB.", "PPPP")]
  picture = Picture { name, paint: small_paint("KKB.") }
  made = Challenge.new(deck, two_by_two, picture, [
    Layer { card: 0, pose: 4 },
    Layer { card: 1, pose: 0 },
  ])
  pages = document(Puzzle.new(two_by_two, copy deck[..], [made]), palette)
  pages.into_text() else panic("it isn't UTF-8")
}

test "the pages have each card, the grade, the mark and the answer" {
  text = printed("Night")
  expect text.count(`class="cutout"`) == 2 and text.count(`text-anchor="middle"`) == 16
  expect text.contains("<p>★ easy, 2 cards</p>\n<p class=\"mark\">unique</p>")
  expect text.contains("<figcaption>A5</figcaption></figure> on ")
  expect text.contains("<figcaption>B1</figcaption></figure> = ")
}

test "a name can't add markup" {
  expect printed("<b>&").count("<h2>1. &lt;b&gt;&amp;</h2>") == 2
}

test "the two hidden squares are shaded" { expect printed("Night").count("fill-opacity") == 2 }

// The inks to try are those of a window, the shading, a frame and the lines.
test "an ink changes each cell of its letter, and nothing else" {
  (color, ink) = (each(Color.all), each("#eeeeee", "#aaaaaa", "#d9d4c7", "#777777", "#000000"))
  expect printed("Night", inks.palette_of(["{Char(color.letter)}={ink}"]))
    == printed("Night").replace(color.usual_ink, ink)
}

test "two letters can trade inks" {
  traded = printed("Night").split_text("#222222").map(part => part.replace("#ffffff", "#222222"))
  expect printed("Night", inks.palette_of(["K=#ffffff", ".=#222222"])) == traded.join("#ffffff")
}

test "names and inks don't change the code" {
  expect code_in(printed("Day", inks.palette_of(["K=#aaaaaa"]))) == code_in(printed("Night"))
}

// The smallest ways in which two decks can differ. Paint that lands in a window is never printed.
type Change = front(Color) | back(Color) | window | order | one_fewer

test "two decks have the same code just if their cards look the same" (
  size: Grid,
  cards: CardCount,
  seed: Int,
  change: Change,
) {
  var rng = random.new(seed), deck = List<Card>()
  faces = model.noise(size, 2 * cards, seed).pictures.map(picture => picture.paint)
  while deck.size < cards {
    solid = (rng.next() | rng.next()) & size.cells()
    if not card.is_one_piece(size.rim(), solid) { continue }
    deck.push(Card { size, solid, front: faces[2 * deck.size], back: faces[2 * deck.size + 1] })
  }

  var other = copy deck
  index = rng.below(cards)
  piece = deck[index]
  cell = grid.cell_at(rng.below(size.height), rng.below(size.width))
  match change {
    :front(color) => other[index].front.set(cell, color)
    :back(color) => other[index].back.set(cell, color)
    :window => {
      solid = piece.solid ^ grid.only(cell)
      if card.is_one_piece(size.rim(), solid) { other[index] = Card { ..piece, solid } }
    }
    :order => other.swap(index, rng.below(cards))
    :one_fewer => _ = other.pop()
  }

  expect (printed_code(deck) == printed_code(other)) == (both_faces(deck) == both_faces(other))
}

test "blank cards of each size have a code of their own" {
  var codes = Set<Text>()
  for width in 2..=8 {
    for height in 2..=8 {
      piece = Card { size: Grid { width, height }, solid: 1, front: Paint {}, back: Paint {} }
      codes.add(printed_code([piece, piece]))
    }
  }

  expect codes.size == 49
}

fn printed_code(deck: [Card]) -> Text {
  code_in(document(Puzzle.new(deck[0].size, copy deck, [])).utf8() else panic("it isn't UTF-8"))
}

fn both_faces(deck: [Card]) -> List<(model.Rows?, model.Rows?)> {
  deck.map(piece => (model.lay(piece, 0), model.lay(piece, 4)))
}
