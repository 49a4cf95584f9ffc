test "a lone window adds four edges, and closing it takes them away" {
  sweeper = Sweeper.new(Grid { width: 3, height: 3 })
  expect sweeper.added_edges(0x07_07_07, 9) == 4 and sweeper.added_edges(0x07_05_07, 9) == -4
}
