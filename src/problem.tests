import ./helpers { fraction_of, problem_of }

expect "{problem_of("1/4 + 1/6").solution()}" == "5/12"
expect "{problem_of("5/6 - 1/2").solution()}" == "2/6"
expect "{problem_of("2/3 × 3/4").solution()}" == "6/12"
expect "{problem_of("2/3 ÷ 1/4").solution()}" == "8/3"

test "a correct value may be written any way" {
  problem = problem_of("1/2 + 1/6")
  expect problem.has_value(fraction_of(each("2/3", "4/6", "8/12")))
  expect not problem.has_value(fraction_of(each("2/8", "3/2", "667/1000")))
}

test "every problem is solved, over the least common bottom number" {
  for problem in every_problem(each(Operation.all)) {
    expect problem.has_value(problem.solution())
    for smaller in 1..problem.common_bottom() {
      expect smaller % problem.left.bottom != 0 or smaller % problem.right.bottom != 0
    }
  }
}

test "there are 66 proper fractions to pair up" { expect every_problem(:add).size == 66 * 66 }
