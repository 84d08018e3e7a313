import ./helpers { problem_of }
import ./problem { every_problem }

fn instructions(text: Str) -> List<Text> {
  steps_for(problem_of(text)).map(step => step.instruction)
}

fn is_value_of(work: Work, problem: Problem) -> Bool {
  problem.has_value(match work {
    :single(value) => value
    :mixed(whole, rest) => Fraction(whole * rest.bottom + rest.top, rest.bottom)
    :pair(x, :add, y) => Fraction(x.top * y.bottom + y.top * x.bottom, x.bottom * y.bottom)
    :pair(x, :subtract, y) => Fraction(x.top * y.bottom - y.top * x.bottom, x.bottom * y.bottom)
    :pair(x, :multiply, y) => Fraction(x.top * y.top, x.bottom * y.bottom)
    :pair(x, :divide, y) => Fraction(x.top * y.bottom, x.bottom * y.top)
  })
}

test "all that's written for any problem has its value, and it ends in lowest terms" {
  for problem in every_problem(each(Operation.all)) {
    written = steps_for(problem).filter_map(step => step.work)
    expect written.all(work => is_value_of(work, problem))
    expect written.last() is some(:single(last) | :mixed(_, last))
      and last.top.gcd(last.bottom) == 1
  }
}

test "adding" {
  expect instructions("5/6 + 1/2") == [
    "The pieces must be the same size, so find a common bottom. The smallest number that both 6 and 2 go into is 6.",
    "5/6 already has 6 on the bottom.\nMultiply the top and bottom of 1/2 by 3 to get 3/6.",
    "Add the tops: 5 + 3 = 8. The bottom stays 6.",
    "Simplify. Divide the top and bottom by 2 to get 4/3.",
    "4 ÷ 3 is 1 with 1 left over, so you can also write 1 1/3.",
  ]
}

test "subtracting" {
  expect instructions("4/5 - 1/5") == [
    "The bottoms are the same, so the pieces are the same size.",
    "Subtract the tops: 4 - 1 = 3. The bottom stays 5.",
  ]
}

test "multiplying" {
  expect instructions("2/3 × 4/5")
    == ["Multiply the tops: 2 × 4 = 8.", "Multiply the bottoms: 3 × 5 = 15."]
}

test "dividing" {
  expect instructions("3/4 ÷ 1/8") == [
    "Keep the first fraction. Change ÷ to ×. Flip the second fraction, so 1/8 becomes 8/1.",
    "Multiply the tops: 3 × 8 = 24.",
    "Multiply the bottoms: 4 × 1 = 4.",
    "Simplify. Divide the top and bottom by 4 to get 6.",
  ]
}
