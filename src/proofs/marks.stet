// Why counting the search's solutions gives a true mark.
part of challenge

proof fn answer_is_found(
  fits: [Fit],
  deck: [Card],
  size: Grid,
  picture: Paint,
  findings: Findings,
  answer: [Layer],
) {
  require solver.are_fits(fits, deck, size, picture),
    findings.is_true_of(size, fits),
    findings.is_exhaustive()
  require is_answer(deck, answer, size, picture), answer.size <= 1 << 48
  claim findings.stacks.has(without_hidden(deck, answer))

  solver.answer_is_a_solution(fits, deck, size, picture, answer)
}

proof fn one_solution_is_unique(
  fits: [Fit],
  deck: [Card],
  size: Grid,
  picture: Paint,
  findings: Findings,
  answer: Stack,
) {
  require solver.are_fits(fits, deck, size, picture),
    findings.is_true_of(size, fits),
    findings.is_exhaustive()
  require is_answer(deck, answer, size, picture), answer.size <= 1 << 48, findings.stacks.size == 1
  claim is_only_answer(deck, answer, size, picture)

  answer_is_found(fits, deck, size, picture, findings, answer)
}

// Each turn of the answer is another solution. If there are no more solutions than turns, those are
// all of them.
proof fn few_solutions_are_turns(
  fits: [Fit],
  deck: [Card],
  size: Grid,
  picture: Paint,
  findings: Findings,
  answer: Stack,
  turns: [Int],
) {
  require solver.are_fits(fits, deck, size, picture),
    findings.is_true_of(size, fits),
    findings.is_exhaustive()
  require is_answer(deck, answer, size, picture),
    answer.size <= 1 << 48,
    1 < findings.stacks.size <= turns.size
  require every quarters in turns {
    0 <= quarters < 4 and picture.turns_into(picture, size, quarters)
  }

  require turns.all_distinct(quarters => quarters)
  claim is_only_answer_but_for_turns(deck, answer, size, picture)
  claim also_works_turned(deck, answer, size, picture)

  spec visible = without_hidden(deck, answer)
  prove every quarters in turns {
    is_answer(deck, after_turning(answer, quarters), size, picture)
      and findings.stacks.has(after_turning(visible, quarters))
  } by {
    stack.answer_can_be_turned(deck, answer, size, picture, quarters)
    answer_is_found(fits, deck, size, picture, findings, after_turning(answer, quarters))
  }

  // There's a top card, which lies another way after each turn, so no two turns are the same.
  prove visible.size > 0

  pigeonhole(turns, quarters => after_turning(visible, quarters.floor_mod(4)), findings.stacks)
  prove every other: Stack {
    if is_answer(deck, other, size, picture) {
      any quarters in 0..4 {
        without_hidden(deck, other) == after_turning(visible, quarters)
      }
    }
  } by {
    answer_is_found(fits, deck, size, picture, findings, other)
  }

  prove turns[0] != turns[1]
}

proof fn two_solutions_differ(
  fits: [Fit],
  deck: [Card],
  size: Grid,
  picture: Paint,
  findings: Findings,
  answer: Stack,
) {
  require solver.are_fits(fits, deck, size, picture),
    findings.is_true_of(size, fits),
    findings.stacks.size > 1
  require every found in findings.stacks { found.size <= 1 << 48 }
  claim has_other_answer(deck, answer, size, picture)

  solver.solution_is_an_answer(fits, deck, size, picture, findings.stacks[0])
  solver.solution_is_an_answer(fits, deck, size, picture, findings.stacks[1])
}
