import ./helpers { fraction_of, problem_of }

fn wrong_answers(text: Str) -> Text {
  problem = problem_of(text)
  mistakes_in(problem.operation)
    .map(mistake => if mistake.wrong_answer(problem) is some(answer) { "{answer}" } else { "-" })
    .join(" ")
}

// These were worked by hand, in the order of the table of mistakes.
expect wrong_answers("3/4 + 1/6") == "4/10 4/6 4/12 4/24 11/24"
expect wrong_answers("3/4 - 1/6") == "2/2 2/6 2/12 2/24"
expect wrong_answers("3/4 × 5/6") == "18/20 15/10 15/6 90/12"
expect wrong_answers("3/4 ÷ 5/6") == "15/24 20/18 24/15 9/120"

test "a habit that lands on the correct value gives no wrong answer" {
  expect wrong_answers("1/5 + 2/5") == "3/10 - - 3/25 3/10"
}

test "a habit that leads to a zero gives no answer" {
  expect wrong_answers("1/2 - 1/3") == "- - - -"
  expect wrong_answers("4/5 - 1/5") == "- - - 3/25"
}

test "a mistake gives a value however that's written, and only in its own operation" {
  expect Mistake.add_across.gives(problem_of("1/2 + 1/4"), fraction_of(each("2/6", "1/3")))
  expect not Mistake.add_across.gives(problem_of("1/2 × 1/4"), fraction_of("2/6"))
}
