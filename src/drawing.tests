import ./helpers { problem_of }

test "fractions are stacked, and a mixed number has its whole beside it" {
  var line = Line.of_problem(problem_of("3/4 + 5/6"))
  line.add_equal(:single(Fraction(19, 12)))
  line.add_equal(:mixed(1, Fraction(7, 12)))
  expect line.rows
    == [" 3     5     19        7 ", "─── + ─── = ──── = 1 ────", " 4     6     12       12 "]
}

test "a choice is also shown in lowest terms" {
  expect Line.of_choice(Fraction(2, 5)).rows == [" 2 ", "───", " 5 "]
  expect Line.of_choice(Fraction(2, 6)).rows == [" 2     1 ", "─── = ───", " 6     3 "]
  expect Line.of_choice(Fraction(6, 2)).rows == [" 6     ", "─── = 3", " 2     "]
}

test "a renamed fraction fills as much of its bar, in smaller pieces" {
  expect bar(Fraction(1, 4), 12) == "███████████ ░░░░░░░░░░░ ░░░░░░░░░░░ ░░░░░░░░░░░"
  expect bar(Fraction(3, 12), 12) == "███ ███ ███ ░░░ ░░░ ░░░ ░░░ ░░░ ░░░ ░░░ ░░░ ░░░"
}
