import ./model { SmallWorld, small_card, small_paint }

const generous = Limits { stacks: 1_000_000, steps: 1_000_000 }

fn solve_deck(deck: [Card], picture: Paint, limits: Limits) -> Findings {
  solve(deck[0].size, deck.map(piece => Fit.new(piece, picture)), limits)
}

fn labels(deck: [Card], picture: Str) -> List<Text> {
  stacks = solve_deck(deck, small_paint(picture), generous).stacks
  stacks.map(layers => layers.map(layer => layer.label()).join(" "))
}

test "a card that would be completely hidden makes no other stack" {
  deck = [small_card("RG  ", "KK  "), small_card("YYB.", "PPPP"), small_card("O   ", "O   ")]
  expect labels(deck, "RGB.") == ["A1 B1"]
}

test "cards that don't overlap can be laid in either order" {
  expect labels([small_card("RG  ", "KK  "), small_card("  B.", "  PP")], "RGB.")
    == ["A1 B1", "B1 A1"]
}

test "a window isn't a white cell" {
  expect labels([small_card("RG  ", "KK  ")], "RG..").is_empty()
}

test "it finds just the stacks that trying every one does" (world: SmallWorld) {
  (deck, picture) = world.deal()
  findings = solve_deck(deck, picture, generous)
  expected = model.answers(deck, picture)
  expect findings.is_exhaustive()
  expect Set.of(findings.stacks) == expected and findings.stacks.size == expected.size
}

type Tight = Int where 0 <= it <= 6

test "a search that a limit cuts short never says that it was exhaustive" (
  world: SmallWorld,
  stacks: Tight,
  steps: Tight,
  cards: Tight,
) {
  (deck, picture) = world.deal()
  all = solve_deck(deck, picture, generous).stacks
  findings = solve_deck(deck, picture, Limits { stacks, steps, cards })
  expect findings.stacks.size <= stacks and findings.steps <= steps
  expect findings.stacks.all(layers => all.has(layers) and layers.size <= cards)
  if findings.is_exhaustive() { expect findings.stacks == all }
  expect all.all(layers => findings.stacks.has(layers) or not findings.covers(layers.size))
}
