import ./inks
import ./model { small_card, small_paint, two_by_two }
import ./paint { Color }
import ./pictures { Picture }
import ./stack { Layer }

pub fn document(puzzle: Puzzle, palette: Palette = Palette {}) -> List<u8> {
  var bytes = List<u8>()
  write(puzzle, palette, piece => bytes.extend(piece))
  bytes
}

// Returns the deck's code, which has to be the same on each face of a card and under both headings.
pub fn code_in(pages: Str) -> Text {
  codes = pages.split_text(`class="code"`).list()[1..].map(rest => {
    Text((rest.cut('>').1 else panic("a tag isn't closed")).cut('<').0)
  })

  expect codes.size == 2 * pages.count(`class="cutout"`) + 2
  expect codes.all(code => code == codes[0])
  expect codes[0].size == 6 and codes[0].bytes.all(byte => byte.is_letter() or byte.is_digit())
  codes[0]
}

// Returns the pages of a puzzle with two cards and one challenge.
pub fn printed(name: Str, palette: Palette = Palette {}) -> Text {
  deck = [small_card("RG  ", "KK  "), small_card("YYB.", "PPPP")]
  picture = Picture { name, paint: small_paint("KKB.") }
  made = Challenge.new(deck, two_by_two, picture, [
    Layer { card: 0, pose: 4 },
    Layer { card: 1, pose: 0 },
  ])
  pages = document(Puzzle.new(two_by_two, copy deck[..], [made]), palette)
  pages.into_text() else panic("it isn't UTF-8")
}

test "the pages have each card, the grade, the mark and the answer" {
  text = printed("Night")
  expect text.count(`class="cutout"`) == 2 and text.count(`text-anchor="middle"`) == 16
  expect text.contains("<p>★ easy, 2 cards</p>\n<p class=\"mark\">unique</p>")
  expect text.contains("<figcaption>A5</figcaption></figure> on ")
  expect text.contains("<figcaption>B1</figcaption></figure> = ")
}

test "a name can't add markup" {
  expect printed("<b>&").count("<h2>1. &lt;b&gt;&amp;</h2>") == 2
}

test "the two hidden squares are shaded and dotted" {
  text = printed("Night")
  expect text.count("fill-opacity") == 2 and text.count("<circle") == 2
}

// The inks to try are those of a window, the shading, a frame and the lines.
test "an ink changes each cell of its letter, and nothing else" {
  (color, ink) = (each(Color.all), each("#eeeeee", "#aaaaaa", "#d9d4c7", "#777777", "#000000"))
  expect printed("Night", inks.palette_of(["{Char(color.letter)}={ink}"]))
    == printed("Night").replace(color.usual_ink, ink)
}

test "two letters can trade inks" {
  traded = printed("Night").split_text("#222222").map(part => part.replace("#ffffff", "#222222"))
  expect printed("Night", inks.palette_of(["K=#ffffff", ".=#222222"])) == traded.join("#ffffff")
}
