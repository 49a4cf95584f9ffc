// Judges a picture against a finished deck. All that's printed about an answer comes from here, so
// nothing that the designer believes is taken on trust.
import ./card { Card }
import ./demand { Grade }
import ./grid { Grid }
import ./paint { Paint }
import ./pictures { Picture }
import ./solver { Findings, Fit, Limits }
import ./stack { Layer, Stack, after_turning, is_answer, without_hidden }

part proofs/marks

// A picture that looks the same when it's turned can't be unique, since its whole stack can be
// turned too. It's `symmetric` if it has no other answers than those.
pub table Uniqueness | label: Str {
  unique             | "unique"
  symmetric          | "one answer, which also works turned"
  several            | "several answers"
  unsettled          | "may have other answers"
}

// Says whether a challenge has as few answers as its picture allows.
pub fn Uniqueness.is_unrivaled(self) -> Bool { self is :unique | :symmetric }

pub type Challenge {
  pub readonly picture: Picture,
  pub readonly answer: Stack,
  pub readonly uniqueness: Uniqueness,
  pub readonly meets_demand: Bool,
}

// The answer shows the picture, and neither the mark nor `meets_demand` says anything false about
// this deck's other stacks.
pub spec fn Challenge.is_true_of(self, deck: [Card], size: Grid) -> Bool {
  is_answer(deck, @answer, size, @picture.paint)
    and match @uniqueness {
      :unique => is_only_answer(deck, @answer, size, @picture.paint)
      :symmetric => is_only_answer_but_for_turns(deck, @answer, size, @picture.paint)
        and also_works_turned(deck, @answer, size, @picture.paint)
      :several => has_other_answer(deck, @answer, size, @picture.paint)
      :unsettled => true
    }
    and if @meets_demand { @is_as_demanded(deck, size) }
}

// What a demand means. It doesn't use the grades' table, so that a slip there can't change it.
pub spec fn Challenge.is_as_demanded(self, deck: [Card], size: Grid) -> Bool {
  has_grade = match @picture.demand.grade {
    none => true
    some(:easy) => is_shortest_with(2, deck, @answer, size, @picture.paint)
    some(:medium) => is_shortest_with(3, deck, @answer, size, @picture.paint)
    some(:hard) => is_shortest_with(4, deck, @answer, size, @picture.paint)
    some(:expert) => is_shortest_with(5, deck, @answer, size, @picture.paint)
  }

  has_grade and if @picture.demand.is_unique { @uniqueness is :unique | :symmetric }
}

spec fn is_shortest_with(
  cards: Int,
  deck: [Card],
  answer: [Layer],
  size: Grid,
  picture: Paint,
) -> Bool {
  answer.size == cards and has_no_answer_under(deck, size, picture, cards)
}

spec fn is_only_answer(deck: [Card], answer: [Layer], size: Grid, picture: Paint) -> Bool {
  every other: Stack {
    if is_answer(deck, other, size, picture) {
      without_hidden(deck, other) == without_hidden(deck, answer)
    }
  }
}

spec fn is_only_answer_but_for_turns(
  deck: [Card],
  answer: [Layer],
  size: Grid,
  picture: Paint,
) -> Bool {
  every other: Stack {
    if is_answer(deck, other, size, picture) {
      any quarters in 0..4 {
        without_hidden(deck, other) == after_turning(without_hidden(deck, answer), quarters)
      }
    }
  }
}

spec fn also_works_turned(deck: [Card], answer: [Layer], size: Grid, picture: Paint) -> Bool {
  any quarters in 1..4 {
    is_answer(deck, after_turning(answer, quarters), size, picture)
  }
}

spec fn has_other_answer(deck: [Card], answer: [Layer], size: Grid, picture: Paint) -> Bool {
  any other: Stack {
    is_answer(deck, other, size, picture)
      and without_hidden(deck, other) != without_hidden(deck, answer)
  }
}

spec fn has_no_answer_under(deck: [Card], size: Grid, picture: Paint, cards: Int) -> Bool {
  every other: Stack {
    if is_answer(deck, other, size, picture) { other.size >= cards }
  }
}

// A unique picture usually takes under ten steps.
const default_steps = 1_000_000

// `planned` is a stack that shows the picture. It's the answer unless a shorter one is found, since
// a challenge is only as hard as its easiest answer.
pub fn easiest_answer(deck: [Card], size: Grid, picture: Paint, planned: Stack) -> Stack {
  fits = deck.map(piece => Fit.new(piece, picture))
  for cards in 1..planned.size {
    limits = Limits { stacks: 1, steps: default_steps, cards }
    if solver.solve(size, fits, limits).stacks is [found] { return found }
  }

  planned
}

// Says whether every stack of fewer cards has been excluded. Unlike `easiest_answer`, this has no
// limit on its steps, but under five cards there are only some millions of stacks to extend.
fn needs_at_least(deck: [Card], size: Grid, picture: Paint, cards: Size) -> Bool {
  proved require stack.all_have_size(deck, size)
  claim if result { has_no_answer_under(deck, size, picture, cards) }

  fits = deck.map(piece => Fit.new(piece, picture))
  findings =
    solver.solve(size, fits, Limits { stacks: 1, steps: Int.max_value(), cards: cards - 1 })
  prove every other: Stack {
    if is_answer(deck, other, size, picture) and other.size < cards and findings.covers(cards - 1) {
      findings.stacks.has(without_hidden(deck, other))
    }
  } by {
    solver.answer_is_a_solution(fits, deck, size, picture, other)
  }

  findings.stacks.is_empty() and findings.covers(cards - 1)
}

pub fn Challenge.new(
  deck: [Card],
  size: Grid,
  picture: Picture,
  answer: Stack,
  steps: Int = default_steps,
) -> Challenge {
  require deck.all(piece => piece.size == size)
  claim result.picture == picture, result.answer == answer, result.is_true_of(deck, size)

  fits = deck.map(piece => Fit.new(piece, picture.paint))
  turns = picture.paint.turns_to(picture.paint, size)
  findings = solver.solve(size, fits, Limits { stacks: turns.size + 1, steps })
  uniqueness = judge(findings, turns.size)
  if not stack.shows(deck, answer, size, picture.paint) {
    panic("an answer doesn't show its picture")
  }

  proof {
    if uniqueness is :unique {
      one_solution_is_unique(fits, deck, size, picture.paint, findings, answer)
    }

    if uniqueness is :symmetric {
      few_solutions_are_turns(fits, deck, size, picture.paint, findings, answer, turns)
    }

    if uniqueness is :several {
      two_solutions_differ(fits, deck, size, picture.paint, findings, answer)
    }
  }

  has_mark = not picture.demand.is_unique or uniqueness.is_unrivaled()
  has_grade = match picture.demand.grade {
    none => true
    some(grade) =>
      answer.size == grade.cards and needs_at_least(deck, size, picture.paint, grade.cards)
  }

  Challenge { picture, answer, uniqueness, meets_demand: has_mark and has_grade }
}

pub fn Challenge.grade(self) -> Grade { demand.grade_for(@answer.size) }

// `turns` is how many ways round the picture looks the same, so each answer is found that often.
fn judge(findings: Findings, turns: Size) -> Uniqueness {
  require turns >= 1
  claim (result is :unique) == (findings.is_exhaustive() and findings.stacks.size == 1)
  claim (result is :symmetric) == (findings.is_exhaustive() and 1 < findings.stacks.size <= turns)
  claim (result is :several) == (findings.stacks.size > turns)

  if findings.stacks.size > turns { return :several }
  if findings.stacks.is_empty() or not findings.is_exhaustive() { return :unsettled }
  if findings.stacks.size == 1 { :unique } else { :symmetric }
}
