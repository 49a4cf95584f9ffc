import ./model { small_card, small_paint, two_by_two }

expect Layer { card: 0, pose: 0 }.label() == "A1"
expect Layer { card: 25, pose: 7 }.label() == "Z8"

test "the check refuses a wrong order, a wrong face, a gap and a card that's used twice" {
  deck = [small_card("RG  ", "KK  "), small_card("YYB.", "PPPP")]
  a1 = Layer { card: 0, pose: 0 }
  b1 = Layer { card: 1, pose: 0 }
  expect shows(deck, [a1, b1], two_by_two, small_paint("RGB."))
  expect not shows(deck, [b1, a1], two_by_two, small_paint("RGB."))
  expect shows(deck, [Layer { card: 0, pose: 4 }, b1], two_by_two, small_paint("KKB."))
  expect not shows(deck, [Layer { card: 0, pose: 4 }, b1], two_by_two, small_paint("GRB."))
  expect not shows(deck, [a1], two_by_two, small_paint("RG.."))
  expect not shows(deck, [a1, Layer { card: 0, pose: 2 }], two_by_two, small_paint("RGGR"))
}

test "the check refuses a card that isn't in the deck, and one that doesn't line up" {
  size = Grid { width: 3, height: 2 }
  deck = [Card { size, solid: size.cells(), front: Paint {}, back: Paint {} }]
  expect shows(deck, [Layer { card: 0, pose: 2 }], size, Paint {})
  expect not shows(deck, [Layer { card: 0, pose: 1 }], size, Paint {})
  expect not shows(deck, [Layer { card: 1, pose: 0 }], size, Paint {})
}
