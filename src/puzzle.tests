import ./model { small_card, small_paint, two_by_two }
import ./pictures { Picture }
import ./stack { Layer }

test "challenges go from the fewest cards to the most, and otherwise keep their order" {
  deck = [small_card("RG  ", "KK  "), small_card("YYB.", "PPPP"), small_card("O   ", "O   ")]
  (a1, a5, b1) =
    (Layer { card: 0, pose: 0 }, Layer { card: 0, pose: 4 }, Layer { card: 1, pose: 0 })
  answers: [(Str, Stack)] = [("RGB.", [a1, b1]), ("YYB.", [b1]), ("KKB.", [a5, b1])]
  challenges = answers.map(((name, answer)) => {
    Challenge.new(deck, two_by_two, Picture { name, paint: small_paint(name) }, answer)
  })

  puzzle = Puzzle.new(two_by_two, copy deck[..], challenges)
  expect puzzle.challenges.map(made => made.picture.name) == ["YYB.", "RGB.", "KKB."]
  expect puzzle.spare_cards() == [2]
}
