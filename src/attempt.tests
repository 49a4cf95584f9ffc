expect rising_depths(8, 5) == [2, 2, 3, 3, 4, 4, 5, 5]
expect rising_depths(1, 4) == [4]
expect rising_depths(3, 2) == [2, 2, 2]

test "a search tries the deepest stacks that the deck allows first" {
  attempts = schedule(:usual, Settings { cards: 3, attempts: 2 })
  expect attempts.map(one => (Int(one.deepest), Int(one.number)))
    == [(3, 0), (3, 1), (2, 0), (2, 1)]
}
