// The correct method, one step at a time.
import ./fraction { Fraction }
import ./problem { Operation, Problem }

// One way of writing a problem's value.
pub type Work = pair(Fraction, Operation, Fraction) | single(Fraction)

// `work` is none for a step that writes nothing down yet. A step that carries or borrows trades
// pieces for a whole or a whole for pieces, and `trade` has the part that changes, before and
// after.
pub data Step { instruction: Text, work: Work? = none, trade: (Fraction, Fraction)? = none }

// Returns the value of what's written, as a top and a bottom.
spec fn value_of(work: Work) -> (Int, Int) {
  match work {
    :single(value) => (top_of(value), value.bottom)
    :pair(x, :add, y) => (top_of(x) * y.bottom + top_of(y) * x.bottom, x.bottom * y.bottom)
    :pair(x, :subtract, y) => (top_of(x) * y.bottom - top_of(y) * x.bottom, x.bottom * y.bottom)
    :pair(x, :multiply, y) => (top_of(x) * top_of(y), x.bottom * y.bottom)
    :pair(x, :divide, y) => (top_of(x) * y.bottom, x.bottom * top_of(y))
  }
}

spec fn top_of(number: Fraction) -> Int { number.whole * number.bottom + number.top }

spec fn all_equal(steps: [Step], value: Fraction) -> Bool {
  every step in steps {
    if step.work is some(work) {
      value_of(work).0 * value.bottom == top_of(value) * value_of(work).1
    }
  }
}

// What's carried or borrowed is worth the same before and after.
spec fn trades_are_fair(steps: [Step]) -> Bool {
  every step in steps {
    if step.trade is some((before, after)) { before.equals(after) }
  }
}

pub fn steps_for(problem: Problem) -> List<Step> {
  // All that's written down equals the correct answer, and the last step writes one number, in
  // simplest form.
  claim all_equal(result, problem.solution()) and trades_are_fair(result)
  claim result.last()?.work is some(:single(last)) and last.is_simplest()

  tidying = tidying_steps(method_end(problem))
  prove every step in tidying {
    if step.work is some(:single(value)) { value.equals(problem.solution()) }
  }

  method_steps(problem) + tidying
}

// Returns what's written before it's simplified. Adding mixed numbers has carried by then.
fn method_end(problem: Problem) -> Fraction {
  claim result.equals(problem.solution())
  claim result.whole == 0 or result.top < result.bottom

  if problem.topic is :add_mixed { problem.solution().carried() } else { problem.solution() }
}

fn method_steps(problem: Problem) -> List<Step> {
  claim all_equal(result, problem.solution()) and trades_are_fair(result)
  claim result.last()?.work == :single(method_end(problem))

  (left, right) = (problem.left.converted(), problem.right.converted())
  match problem.topic {
    :add => renaming_steps(problem) + [tops_step(problem, problem.renamed(), "Add")]
    :subtract => renaming_steps(problem) + [tops_step(problem, problem.renamed(), "Subtract")]
    :multiply => multiplying_steps(left, right, problem.solution())
    :divide => dividing_steps(left, right, problem.solution())
    :add_mixed => renaming_steps(problem) + mixed_adding_steps(problem)
    :subtract_mixed => renaming_steps(problem) + mixed_subtracting_steps(problem)
    :multiply_mixed =>
      [converting_step(problem)] + multiplying_steps(left, right, problem.solution())
    :divide_mixed => [converting_step(problem)] + dividing_steps(left, right, problem.solution())
  }
}

fn renaming_steps(problem: Problem) -> List<Step> {
  claim if problem.topic.operation is :add | :subtract { all_equal(result, problem.solution()) }

  claim trades_are_fair(result)

  (left, right) = problem.renamed()
  (first, second) = (problem.left.bottom, problem.right.bottom)
  if first == second {
    return [Step { instruction: "The bottoms are the same, so the pieces are the same size." }]
  }

  if problem.left.top == 0 {
    return [
      Step {
        instruction: "{problem.left} has no fraction part, so the common bottom is {second}.",
      },
    ]
  }

  spec solution = problem.solution()
  prove if problem.topic.operation is :add {
    solution.pieces() == left.pieces() + right.pieces() and solution.bottom == left.bottom
  }

  prove if problem.topic.operation is :subtract {
    solution.pieces() == left.pieces() - right.pieces() and solution.bottom == left.bottom
  }

  [
    Step {
      instruction: "The pieces must be the same size, so find a common bottom. The smallest number that both {first} and {second} go into is {left.bottom}.",
    },
    Step {
      instruction: "{renaming(problem.left, left)}\n{renaming(problem.right, right)}",
      work: :pair(left, problem.topic.operation, right),
    },
  ]
}

fn renaming(number: Fraction, renamed: Fraction) -> Text {
  (before, after) = (number.without_whole(), renamed.without_whole())
  if before == after { return "{before} already has {after.bottom} on the bottom." }
  "Multiply the top and bottom of {before} by {after.bottom / before.bottom} to get {after}."
}

// Adds or subtracts two numbers that have the same bottom.
fn tops_step(problem: Problem, numbers: (Fraction, Fraction), verb: Str) -> Step {
  (left, right) = numbers
  (solution, sign) = (problem.solution(), problem.topic.operation.sign)
  wholes = if problem.topic.is_mixed() {
    "{verb} the wholes: {left.whole} {sign} {right.whole} = {solution.whole}.\n"
  } else {
    ""
  }

  sum = "{left.top} {sign} {right.top} = {solution.top}"
  Step {
    instruction: "{wholes}{verb} the tops: {sum}. The bottom stays {solution.bottom}.",
    work: :single(solution),
  }
}

fn mixed_adding_steps(problem: Problem) -> List<Step> {
  claim all_equal(result, problem.solution()) and trades_are_fair(result)
  claim result.last()?.work == :single(problem.solution().carried())

  (adding, sum) = (tops_step(problem, problem.renamed(), "Add"), problem.solution())
  if sum.top < sum.bottom { return [adding] }
  carry = Step {
    instruction: "Carry a whole. {sum.bottom}/{sum.bottom} is 1, so {sum} becomes {sum.carried()}.",
    work: :single(sum.carried()),
    trade: (sum.without_whole(), sum.without_whole().carried()),
  }

  [adding, carry]
}

fn mixed_subtracting_steps(problem: Problem) -> List<Step> {
  require problem.topic is :subtract_mixed
  claim all_equal(result, problem.solution()) and trades_are_fair(result)
  claim result.last()?.work == :single(problem.solution())

  (left, right) = problem.renamed()
  borrowed = left.borrowed()
  borrow = Step {
    instruction: "There aren't enough pieces to take away {right.without_whole()}, so borrow a whole.\n1 is {left.bottom}/{left.bottom}, so {left} becomes {borrowed}.",
    work: :pair(borrowed, :subtract, right),
    trade: (Fraction { ..left, whole: 1 }, borrowed.without_whole()),
  }

  [borrow, tops_step(problem, (borrowed, right), "Subtract")]
}

fn converting_step(problem: Problem) -> Step {
  require problem.topic.operation is :multiply | :divide
  claim all_equal([result], problem.solution()) and result.trade is none

  Step {
    instruction: "{converting(problem.left)}\n{converting(problem.right)}",
    work: :pair(problem.left.converted(), problem.topic.operation, problem.right.converted()),
  }
}

fn converting(number: Fraction) -> Text {
  converted = number.converted()
  "Convert {number}: {number.whole} × {number.bottom} + {number.top} = {converted.top}, so it becomes {converted}."
}

fn multiplying_steps(left: Fraction, right: Fraction, product: Fraction) -> List<Step> {
  [
    Step { instruction: "Multiply the tops: {left.top} × {right.top} = {product.top}." },
    Step {
      instruction: "Multiply the bottoms: {left.bottom} × {right.bottom} = {product.bottom}.",
      work: :single(product),
    },
  ]
}

fn dividing_steps(left: Fraction, right: Fraction, quotient: Fraction) -> List<Step> {
  claim if left.pieces() * right.bottom * quotient.bottom
      == quotient.pieces() * left.bottom * right.pieces() {
    all_equal(result, quotient)
  }

  flipped = right.flipped()
  flip = Step {
    instruction: "Keep the first fraction. Change ÷ to ×. Flip the second fraction, so {right} becomes {flipped.top}/{flipped.bottom}.",
    work: :pair(left, :multiply, flipped),
  }

  [flip] + multiplying_steps(left, flipped, quotient)
}

fn tidying_steps(solution: Fraction) -> List<Step> {
  claim all_equal(result, solution)
  claim every step in result { step.work is some(:single(_)) and step.trade is none }
  claim if solution.whole == 0 or solution.top < solution.bottom {
    if result.last()?.work is some(:single(last)) {
      last.is_simplest()
    } else {
      solution.is_simplest()
    }
  }

  var steps = List<Step>()
  lowest = solution.in_lowest_terms()
  if lowest != solution {
    factor = solution.bottom / lowest.bottom
    steps.push(Step {
      instruction: "Simplify. Divide the top and bottom by {factor} to get {lowest}.",
      work: :single(lowest),
    })
  }

  mixed = lowest.carried()
  if mixed != lowest and mixed.top > 0 {
    steps.push(Step {
      instruction: "{lowest.top} ÷ {lowest.bottom} is {mixed.whole} with {mixed.top} left over, so you can also write {mixed}.",
      work: :single(mixed),
    })
  }

  steps
}
