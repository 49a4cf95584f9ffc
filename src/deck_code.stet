// The code that's printed on a deck's cards, so that a card from another deck can be told apart.
// Staff compare it with cards that they printed long ago, so it has to stay the same in every
// release.
import xxh
import ./card { Card }
import ./paint { Paint }

// There's no 0, 1, I or O, which are easily taken for each other.
const symbols = "23456789ABCDEFGHJKLMNPQRSTUVWXYZ"
const length = 6

// The cards' order counts, since it gives them their labels.
pub fn of(deck: [Card]) -> Text {
  var hash = xxh.Xxh64.new()
  for piece in deck {
    hash.add([u8(piece.size.width), u8(piece.size.height)])
    hash.add(piece.solid.le_bytes())
    for face in [piece.front, piece.back] {
      // Paint in a window is never printed, so it mustn't count.
      for plane in face.over(Paint {}, piece.solid).planes { hash.add(plane.le_bytes()) }
    }
  }

  var code = "", rest = hash.digest()
  for _ in 0..length {
    code.push(symbols[Int(rest % u64(symbols.size))])
    rest /= u64(symbols.size)
  }

  code
}
