import random
import ./demand { Demand, Grade }
import ./model { small_card, small_paint, two_by_two }
import ./pictures { Picture }
import ./stack { Layer, Stack }

// The picture is A1 on B1. A blue back on the spare card gives it another answer.
fn puzzle_with(spare_back: Str, demand: Demand = Demand {}) -> Puzzle {
  deck = [small_card("RG  ", "KK  "), small_card("YYB.", "PPPP"), small_card("O   ", spare_back)]
  picture = Picture { name: "", paint: small_paint("RGB."), demand }
  answer: Stack = [Layer { card: 0, pose: 0 }, Layer { card: 1, pose: 0 }]
  Puzzle.judged(Gallery { size: two_by_two, pictures: [picture] }, copy deck[..], [answer])
}

test "attempts count in turn up to the first perfect one, in whatever order they finish" (
  seed: Int,
) {
  (perfect, worse) = (puzzle_with("O   "), puzzle_with("B   "))
  var outcomes: List<Puzzle?> = [none, worse, perfect, none, perfect, worse]
  var order = [0, 1, 2, 3, 4, 5], rng = random.new(seed)
  rng.shuffle(edit order)

  var contest = Contest { aim: :usual, turns: 7 }
  for turn in 0..6 { expect contest.next_turn() == turn }
  for turn in order { contest.judge(Entry { turn, puzzle: outcomes[turn] }) }
  expect contest.next_turn() is none and contest.puzzles() == [worse, perfect]
}

test "only a search that heeds a demand goes on past a puzzle that misses it" {
  (aim, grade) = (each(Aim.all), each(Grade.easy, Grade.medium))
  var contest = Contest { aim, turns: 2 }
  expect contest.next_turn() == 0
  contest.judge(Entry { turn: 0, puzzle: puzzle_with("O   ", Demand { grade }) })
  expect (contest.next_turn() is not none) == (aim is :demands and grade is :medium)
}
