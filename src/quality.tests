import ./paint { Paint }

// The card's first cells in reading order are solid.
fn card_with(size: Grid, solid_count: Int) -> Card {
  var solid: u64 = 0
  for k in 0..solid_count {
    solid |= grid.only(grid.cell_at(k / size.width, k % size.width))
  }

  Card { size, solid, front: Paint {}, back: Paint {} }
}

test "a card is balanced up to each limit, and not a cell past it" {
  (width, height, fewest, most) = each((2, 2, 1, 3), (3, 3, 3, 7), (7, 5, 9, 30), (8, 8, 16, 56))
  for count in 0..=width * height {
    expect is_balanced(card_with(Grid { width, height }, count)) == (fewest <= count <= most)
  }
}

test "each of two cards has to show a quarter of the picture, whatever it has that's hidden" {
  (side, fewest, most) = each((4, 4, 12), (5, 7, 18))
  size = Grid { width: side, height: side }
  plan = [Layer { card: 0, pose: 0 }, Layer { card: 1, pose: 0 }]
  for count in 0..=side * side {
    deck = [card_with(size, count), card_with(size, side * side)]
    expect is_shared_fairly(deck, plan, size) == (fewest <= count <= most)
  }
}

test "a card's share depends on its pose, and on all the cards above it" {
  size = Grid { width: 4, height: 4 }
  deck = [card_with(size, 4), card_with(size, 4), card_with(size, 6)]
  (top, bottom) = (Layer { card: 0, pose: 0 }, Layer { card: 1, pose: 2 })
  expect is_shared_fairly(deck, [top, bottom, Layer { card: 2, pose: 1 }], size)
  expect not is_shared_fairly(deck, [top, bottom, Layer { card: 2, pose: 0 }], size)
}
