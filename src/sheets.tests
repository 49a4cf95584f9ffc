import ./model { small_card, small_paint, two_by_two }
import ./pictures { Picture }
import ./stack { Layer }

pub fn document(puzzle: Puzzle) -> List<u8> {
  var bytes = List<u8>()
  write(puzzle, piece => bytes.extend(piece))
  bytes
}

fn printed(name: Str) -> Text {
  deck = [small_card("RG  ", "KK  "), small_card("YYB.", "PPPP")]
  picture = Picture { name, paint: small_paint("KKB.") }
  made = Challenge.new(deck, two_by_two, picture, [
    Layer { card: 0, pose: 4 },
    Layer { card: 1, pose: 0 },
  ])
  pages = document(Puzzle.new(two_by_two, copy deck[..], [made]))
  pages.into_text() else panic("it isn't UTF-8")
}

test "the pages have each card, the grade, the mark and the answer" {
  text = printed("Night")
  expect text.count(`class="cutout"`) == 2 and text.count("</text>") == 16
  expect text.contains("<p>★ easy, 2 cards</p>\n<p class=\"mark\">unique</p>")
  expect text.contains("<figcaption>A5</figcaption></figure> on ")
  expect text.contains("<figcaption>B1</figcaption></figure> = ")
}

test "a name can't add markup" {
  expect printed("<b>&").count("<h2>1. &lt;b&gt;&amp;</h2>") == 2
}

test "the two hidden squares are shaded" { expect printed("Night").count("fill-opacity") == 2 }
