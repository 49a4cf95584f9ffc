import ./demand { Demand }
import ./model { SmallWorld, small_card, small_paint, two_by_two }
import ./stack { Layer }

fn a_on_b(third: Card, steps: Int = default_steps) -> Challenge {
  deck = [small_card("RG  ", "KK  "), small_card("YYB.", "PPPP"), third]
  planned: Stack = [Layer { card: 0, pose: 0 }, Layer { card: 1, pose: 0 }]
  paint = small_paint("RGB.")
  answer = easiest_answer(deck, two_by_two, paint, planned)
  Challenge.new(deck, two_by_two, Picture { name: "", paint }, answer, steps)
}

test "a spare card that can only hide leaves the answer unique" {
  expect a_on_b(small_card("O   ", "O   ")).uniqueness == :unique
}

test "a spare card whose back can show one right cell makes another answer" {
  expect a_on_b(small_card("O   ", "B   ")).uniqueness == :several
}

test "a shorter stack replaces the planned one" {
  expect a_on_b(small_card("KKKK", "GR.B")).answer == [Layer { card: 2, pose: 4 }]
}

test "a search that runs out of steps after one answer doesn't call it unique" {
  // The third card fits on top, but the steps are spent before anything is tried under it.
  expect a_on_b(small_card("R   ", "O   "), steps: 2).uniqueness == :unsettled
}

test "a challenge is unique just when trying every stack finds one answer" (world: SmallWorld) {
  (deck, paint) = world.deal()
  answers = model.answers(deck, paint).keys()
  planned = answers.last() else return
  answer = easiest_answer(deck, deck[0].size, paint, planned)
  made = Challenge.new(deck, deck[0].size, Picture { name: "", paint }, answer)
  turns = model.turns_of(planned)
  expect (made.uniqueness is :unique) == (answers.size == 1)
  expect (made.uniqueness is :several) == answers.any(other => not turns.has(other))
  expect made.uniqueness is not :unsettled
  expect answers.has(made.answer) and answers.all(other => other.size >= made.answer.size)
}

test "shorter stacks are excluded just when trying every stack finds none" (world: SmallWorld) {
  (deck, paint) = world.deal()
  answers = model.answers(deck, paint).keys()
  for cards in 1..=5 {
    expect needs_at_least(deck, deck[0].size, paint, cards)
      == answers.all(answer => answer.size >= cards)
  }
}

test "a demand is met just when trying every stack says so, whichever answer is printed" (
  world: SmallWorld,
) {
  (deck, paint) = world.deal()
  answers = model.answers(deck, paint).keys()
  answer = answers.last() else return
  turns = model.turns_of(answer)
  is_shortest = answers.all(other => other.size >= answer.size)
  grades: [(Grade?, Bool)] = [
    (none, true),
    (some(:easy), is_shortest and answer.size == 2),
    (some(:medium), is_shortest and answer.size == 3),
    (some(:hard), false),
  ]

  for (grade, has_grade) in grades {
    for is_unique in [false, true] {
      picture = Picture { name: "", paint, demand: Demand { grade, is_unique } }
      expect Challenge.new(deck, deck[0].size, picture, answer).meets_demand
        == (has_grade and (not is_unique or answers.all(other => turns.has(other))))
    }
  }
}

test "a search that stopped early meets no demand" {
  // C1 on A1 on B1 shows the picture, but so does A1 on B1, and one step finds neither.
  deck = [small_card("RG  ", "KK  "), small_card("YYB.", "PPPP"), small_card("R   ", "O   ")]
  answer: Stack = [2, 0, 1].map(card => Layer { card, pose: 0 })
  demand = each(Demand { grade: :medium }, Demand { is_unique: true })
  picture = Picture { name: "", paint: small_paint("RGB."), demand }
  made = Challenge.new(deck, two_by_two, picture, answer, steps: 1)
  expect made.grade() == :medium and made.uniqueness == :unsettled and not made.meets_demand
}
