import ./helpers { fraction_of, problem_of }

expect "{problem_of("1/4 + 1/6").solution()}" == "5/12"
expect "{problem_of("5/6 - 1/2").solution()}" == "2/6"
expect "{problem_of("2/3 × 3/4").solution()}" == "6/12"
expect "{problem_of("2/3 ÷ 1/4").solution()}" == "8/3"

test "a correct value may be written any way" {
  problem = problem_of("1/2 + 1/6")
  expect problem.has_value(fraction_of(each("2/3", "4/6", "8/12")))
  expect not problem.has_value(fraction_of(each("2/8", "3/2", "667/1000")))
}

test "every problem is solved, over the least common bottom number" {
  for problem in every_problem(each(Topic.all)) {
    expect problem.has_value(problem.solution())
    for smaller in 1..problem.common_bottom() {
      expect smaller % problem.left.bottom != 0 or smaller % problem.right.bottom != 0
    }
  }
}

test "there are 66 proper fractions to pair up" { expect every_problem(:add).size == 66 * 66 }

// The proper fractions in lowest terms over 2, 3, 4, 5, 6 or 8, in order of size.
const parts = [
  "1/8", "1/6", "1/5", "1/4", "1/3", "3/8", "2/5", "1/2", "3/5", "5/8", "2/3", "3/4", "4/5", "5/6",
  "7/8",
]

test "the problems with mixed numbers are just those within the ranges in NOTES.md" {
  (topic, sign, max_whole, max_bottom): (Topic, Str, Int, Int) = each(
    (:add_mixed, "+", 5, 8),
    (:subtract_mixed, "-", 5, 8),
    (:multiply_mixed, "×", 3, 5),
    (:divide_mixed, "÷", 3, 5),
  )
  allowed = parts.filter(part => fraction_of(part).bottom <= max_bottom)
  var expected = Set<Text>()
  for m in 1..=max_whole {
    for n in 1..=max_whole {
      for j, second in allowed {
        if sign == "-" and m > n { expected.add("{m} - {n} {second}") }
        for i, first in allowed {
          if sign != "-" or (m > n and i < j) { expected.add("{m} {first} {sign} {n} {second}") }
        }
      }
    }
  }

  problems = every_problem(topic).map(problem => "{problem}")
  expect Set.of(problems) == expected and problems.size == expected.size
}
