expect [1, 2, 3, 4, 5, 26].map(cards => grade_for(cards).stars) == [1, 1, 2, 3, 4, 4]

test "a grade and `unique` may come alone, or together in either order" {
  grade = each(Grade.all)
  expect parse(" ") == Demand {} and parse("unique") == Demand { is_unique: true }
  expect parse(grade.name) == Demand { grade }
  expect parse(" {grade.name}  unique") == Demand { grade, is_unique: true }
  expect parse("unique {grade.name}") == Demand { grade, is_unique: true }
}

test "an unknown word, a repeated word and two grades are refused" {
  words = each("tricky", "Hard", "hard,unique", "hard hard", "unique unique", "easy unique hard")
  expect parse(words) is none
}
