import random
import ./demand { Demand }
import ./inks { palette_of }
import ./model { Rows, SmallWorld, small_card, small_paint, two_by_two }

// The answer lays the first `cards` of the deck in order, as they are.
fn is_spoiled(
  deck: [Card],
  cards: Int,
  letters: Str,
  choice: Str,
  demand: Demand = Demand {},
) -> Bool {
  answer = List.filled_by(cards, card => Layer { card, pose: 0 })
  picture = Picture { name: "", paint: small_paint(letters), demand }
  made = Challenge.new(deck, two_by_two, picture, answer)
  expect made.meets_demand
  not spoiled(Puzzle.new(two_by_two, copy deck, [made]), palette_of([choice])).is_empty()
}

test "a letter that no picture uses can spoil a mark, from the back of a spare card" {
  deck = [small_card("RG  ", "KK  "), small_card("YYB.", "KKKK"), small_card("O   ", "P   ")]
  expect is_spoiled(deck, 2, "RGB.", "P=#4aa3e8")
  expect not is_spoiled(deck, 2, "RGB.", "P=#4aa3e9")
  expect not is_spoiled(deck, 2, "RGB.", "P=#222222")
}

test "a picture that comes to look the same when turned is no longer unique" {
  // The only other answer is the whole stack, turned.
  deck = [small_card("R   ", "K   "), small_card("YGGP", "KKKK")]
  expect is_spoiled(deck, 2, "RGGP", "P=#d92b2b")
}

test "a mark for a turning picture is spoiled by a rival, but not by more turns" {
  deck = [small_card("RG  ", "KK  "), small_card("YYGR", "KKKK")]
  expect not is_spoiled(deck, 2, "RGGR", "G=#d92b2b")
  expect is_spoiled(deck + [small_card("O   ", "O   ")], 2, "RGGR", "O=#d92b2b")
}

test "where there are several answers, a shorter one only spoils a demanded grade" {
  // The first two cards can change places, and the last hides an orange cell under the second.
  deck = [small_card("R   ", "K   "), small_card(" G  ", " K  "), small_card("YOB.", "PPPP")]
  expect is_spoiled(deck, 3, "RGB.", "O=#2fa866", Demand { grade: :medium })
  expect not is_spoiled(deck, 3, "RGB.", "O=#2fa866")
  expect not is_spoiled(deck, 3, "RGB.", "O=#222222", Demand { grade: :medium })
}

fn inked(rows: Rows, palette: Palette) -> List<List<Text>> {
  rows.map(row => row.map(cell => if cell is some(color) { "{palette.ink(color)}" } else { "" }))
}

// Gives each cell of a small world one of all eight colors.
fn colorful(piece: Card, edit rng: random.Rng) -> Card {
  faces = List.filled_by(2, _ => model.noise(piece.size, 1, rng.below(1 << 32)).pictures[0].paint)
  Card { ..piece, front: faces[0], back: faces[1] }
}

test "a challenge is spoiled just when comparing the inks of every stack says so" (
  world: SmallWorld,
  shares: [(Color, Color); 3],
) {
  var rng = random.new(world.seed), paint = Paint {}
  deck = world.deal().0.map(piece => colorful(piece, edit rng))
  size = deck[0].size
  seen = model.all_stacks(deck).map(layers => model.look(deck, layers))
  (rows, answer) =
    rng.choice(seen.filter(((rows, _)) => not rows.any(row => row.has(none)))) else return
  for row, colors in rows {
    for column, color in colors {
      paint.set(8 * row + column, color else panic("it has a gap"))
    }
  }

  choices = Map.of(shares, ((color, like)) => (color, "{Char(color.letter)}={like.usual_ink}"))
  palette = palette_of(choices.values().map(text => text[..]))
  target = inked(rows, palette)
  alike =
    seen.filter(((other, _)) => inked(other, palette) == target).map(((_, visible)) => visible)
  turns = model.turns_of(answer)
  for demand in [Demand {}, Demand { grade: :easy }, Demand { grade: :medium }] {
    made = Challenge.new(deck, size, Picture { name: "", paint, demand }, answer)
    if not made.meets_demand { continue }

    has_false_mark = match made.uniqueness {
      :unique => alike.any(other => other != answer)
      :symmetric => alike.any(other => not turns.has(other))
      :several | :unsettled => false
    }

    is_too_easy = demand.grade is not none and alike.any(other => other.size < answer.size)
    expect spoiled(Puzzle.new(size, deck, [made]), palette).size
      == Int(has_false_mark or is_too_easy)
  }
}
