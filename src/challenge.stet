// Judges a picture against a finished deck. All that's printed about an answer comes from here, so
// nothing that the designer believes is taken on trust.
import ./card { Card }
import ./grid { Grid }
import ./pictures { Picture }
import ./solver { Findings, Fit, Limits }
import ./stack { Stack }

// A picture that looks the same when it's turned can't be unique, since its whole stack can be
// turned too. It's `symmetric` if it has no other answers than those.
pub table Uniqueness | label: Str {
  unique             | "unique"
  symmetric          | "one answer, which also works turned"
  several            | "several answers"
  unsettled          | "may have other answers"
}

pub table Grade | stars: Int {
  easy          | 1
  medium        | 2
  hard          | 3
  expert        | 4
}

pub type Challenge {
  pub readonly picture: Picture,
  pub readonly answer: Stack,
  pub readonly uniqueness: Uniqueness,
}

// A unique picture usually takes under ten steps.
const default_steps = 1_000_000

// `planned` is a stack that shows the picture. It's the answer unless a shorter one is found, since
// a challenge is only as hard as its easiest answer.
pub fn Challenge.new(
  deck: [Card],
  size: Grid,
  picture: Picture,
  planned: Stack,
  steps: Int = default_steps,
) -> Challenge {
  require deck.all(piece => piece.size == size)
  claim stack.is_answer(deck, result.answer, size, result.picture.paint)

  fits = deck.map(piece => Fit.new(piece, picture.paint))
  turns = picture.paint.turns_to(picture.paint, size).size
  uniqueness = judge(solver.solve(size, fits, Limits { stacks: turns + 1, steps }), turns)
  answer = shortest_stack(size, fits, planned.size - 1, steps) else planned
  if not stack.shows(deck, answer, size, picture.paint) {
    panic("an answer doesn't show its picture")
  }

  Challenge { picture, answer, uniqueness }
}

pub fn Challenge.grade(self) -> Grade { grade_for(@answer.size) }

table grade_for(cards: Size) -> Grade {
  0..=2 => :easy
  3     => :medium
  4     => :hard
  else  => :expert
}

// `turns` is how many ways round the picture looks the same, so each answer is found that often.
fn judge(findings: Findings, turns: Size) -> Uniqueness {
  require turns >= 1
  claim (result is :unique) == (findings.is_exhaustive and findings.stacks.size == 1)

  if findings.stacks.size > turns { return :several }
  if findings.stacks.is_empty() or not findings.is_exhaustive { return :unsettled }
  if findings.stacks.size == 1 { :unique } else { :symmetric }
}

fn shortest_stack(size: Grid, fits: [Fit], most_cards: Int, steps: Int) -> Stack? {
  for cards in 1..=most_cards {
    if solver.solve(size, fits, Limits { stacks: 1, steps, cards }).stacks is [found] {
      return found
    }
  }

  none
}
