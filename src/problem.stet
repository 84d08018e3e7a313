// A problem is two proper fractions, or two mixed numbers, and its lesson's topic.
import json { Json }
import ./fraction { Fraction, same_ratio }

pub table Operation | sign: Str {
  add               | "+"
  subtract          | "-"
  multiply          | "×"
  divide            | "÷"
}

// What a lesson is about: an operation, on fractions or on mixed numbers. Each has its own habits.
pub table Topic  | operation: Operation | max_whole: Int | max_bottom: Int | title: Str {
  add            | :add                 | 0              | 12              | "Adding"
  subtract       | :subtract            | 0              | 12              | "Subtracting"
  multiply       | :multiply            | 0              | 12              | "Multiplying"
  divide         | :divide              | 0              | 12              | "Dividing"
  add_mixed      | :add                 | 5              | 8               | "Adding mixed numbers"
  subtract_mixed | :subtract            | 5              | 8               | "Subtracting mixed numbers"
  multiply_mixed | :multiply            | 3              | 5               | "Multiplying mixed numbers"
  divide_mixed   | :divide              | 3              | 5               | "Dividing mixed numbers"
}

pub fn Topic.is_mixed(self) -> Bool { @max_whole > 0 }

// The lesson's name on the learner's screens.
pub fn Topic.heading(self) -> Text {
  if @is_mixed() { @title } else { "{@title} fractions" }
}

// Returns lowest terms in a lesson on fractions, and simplest form in one on mixed numbers.
pub fn Topic.simplified(self, value: Fraction) -> Fraction {
  claim result.equals(value)
  claim if @is_mixed() { result.is_simplest() }

  if @is_mixed() { value.in_lowest_terms().carried() } else { value.in_lowest_terms() }
}

pub data Problem { left: Fraction, topic: Topic, right: Fraction }
  where is_problem(left, topic, right), "breaks a rule on \"left\", \"operation\" and \"right\""

// Files were first saved when a topic was just an operation. The message above uses their word.
pub Problem is Json { topic as "operation" }

pub Problem is Shown {
  fn text(self) -> Text { "{@left} {@topic.operation.sign} {@right}" }
}

fn is_problem(left: Fraction, topic: Topic, right: Fraction) -> Bool {
  is_operand(left, topic) and is_operand(right, topic) and match topic {
    :subtract => left.exceeds(right)
    // It needs borrowing, and may start with a whole number.
    :subtract_mixed =>
      left.whole > right.whole and left.top * right.bottom < right.top * left.bottom
    else => left.top > 0 and right.top > 0
  }
}

// A whole number is written over 1, as the lowest terms of no pieces.
fn is_operand(number: Fraction, topic: Topic) -> Bool {
  number.top < number.bottom <= topic.max_bottom
    and number.whole <= topic.max_whole
    and (not topic.is_mixed()
      or (number.whole > 0 and number.bottom != 7 and number.top.gcd(number.bottom) == 1))
}

pub fn every_problem(topic: Topic) -> List<Problem> {
  // None is left out, so a test that tries all of these has tried every problem.
  claim every problem: Problem {
    if problem.topic == topic { result.has(problem) }
  }

  claim every problem in result { problem.topic == topic }

  var problems = List<Problem>()
  fractions = operands(topic)
  for i, left in fractions {
    invariant every problem: Problem {
      if problem.topic == topic and fractions[..i].has(problem.left) { problems.has(problem) }
    }

    spec before = problems
    for j, right in fractions {
      invariant every problem: Problem {
        if before.has(problem)
            or (problem.topic == topic
              and problem.left == left
              and fractions[..j].has(problem.right)) {
          problems.has(problem)
        }
      }

      if is_problem(left, topic, right) { problems.push(Problem { left, topic, right }) }
    }
  }

  problems
}

fn operands(topic: Topic) -> List<Fraction> {
  claim every it: Fraction {
    if is_operand(it, topic) { result.has(it) }
  }

  var numbers = List<Fraction>()
  for whole in 0..topic.max_whole + 1 {
    invariant every it: Fraction {
      if it.whole < whole and it.top < it.bottom <= topic.max_bottom { numbers.has(it) }
    }

    numbers += with_proper_parts(whole, topic.max_bottom)
  }

  numbers.filter(number => is_operand(number, topic))
}

fn with_proper_parts(whole: Int, max_bottom: Int) -> List<Fraction> {
  require 0 <= whole <= 5, 0 <= max_bottom <= 12
  claim every it: Fraction {
    if it.whole == whole and it.top < it.bottom <= max_bottom { result.has(it) }
  }

  var numbers = List<Fraction>()
  for bottom in 1..max_bottom + 1 {
    for top in 0..bottom {
      invariant every it: Fraction {
        if it.whole == whole
            and it.top < it.bottom
            and (it.bottom < bottom or (it.bottom == bottom and it.top < top)) {
          numbers.has(it)
        }
      }

      if whole + top > 0 { numbers.push(Fraction { whole, top, bottom }) }
    }
  }

  numbers
}

// What "the correct value" means. Subtracting and dividing are defined by undoing them. Claims and
// tests judge the code by this, so the code that works out answers must not call it.
pub fn Problem.has_value(self, value: Fraction) -> Bool {
  (a, b, c, d) = (@left.pieces(), @left.bottom, @right.pieces(), @right.bottom)
  match @topic.operation {
    :add => value.pieces() * b * d == (a * d + c * b) * value.bottom
    :subtract => (value.pieces() * d + c * value.bottom) * b == a * value.bottom * d
    :multiply => value.pieces() * b * d == a * c * value.bottom
    :divide => value.pieces() * c * b == a * value.bottom * d
  }
}

// A problem has just one correct value.
pub proof fn value_is_unique(problem: Problem, correct: Fraction, other: Fraction) {
  require problem.has_value(correct)
  claim problem.has_value(other) == other.equals(correct)

  spec (a, b) = (problem.left.pieces(), problem.left.bottom)
  spec (c, d) = (problem.right.pieces(), problem.right.bottom)
  match problem.topic.operation {
    :add => same_ratio(a * d + c * b, b * d, correct, other)
    :subtract => same_ratio(a * d - c * b, b * d, correct, other)
    :multiply => same_ratio(a * c, b * d, correct, other)
    :divide => same_ratio(a * d, b * c, correct, other)
  }
}

// Returns both fractions written over their least common bottom number.
pub fn Problem.renamed(self) -> (Fraction, Fraction) {
  claim result.0.equals(@left) and result.1.equals(@right)
  claim result.0.bottom == result.1.bottom
  claim result.0.bottom % @left.bottom == 0 and result.0.bottom % @right.bottom == 0
  claim every smaller in 1..result.0.bottom {
    smaller % @left.bottom != 0 or smaller % @right.bottom != 0
  }

  claim never panics
  claim result.0.whole == @left.whole and result.1.whole == @right.whole
  claim result.0.top * @left.bottom == @left.top * result.0.bottom
  claim result.1.top * @right.bottom == @right.top * result.0.bottom
  claim result.0.top < result.0.bottom <= 144 and result.1.top < result.0.bottom
  claim if @topic is :subtract { result.0.top > result.1.top }
  claim if @topic is :subtract_mixed { result.0.top < result.1.top }

  factor = @left.bottom.gcd(@right.bottom)
  (left_scale, right_scale) = (@right.bottom / factor, @left.bottom / factor)
  bottom = @left.bottom * left_scale
  prove 1 <= left_scale <= 12 and 1 <= right_scale <= 12 and bottom == @right.bottom * right_scale
  prove every smaller in 1..bottom {
    smaller % @left.bottom != 0 or smaller % @right.bottom != 0
  } by {
    is_least_multiple(@left.bottom, @right.bottom, smaller)
  }

  (
    Fraction { ..@left, top: @left.top * left_scale, bottom },
    Fraction { ..@right, top: @right.top * right_scale, bottom },
  )
}

// No topic has a bottom above 12.
proof fn is_least_multiple(b: Int, d: Int, multiple: Int) {
  require 1 <= b <= 12, 1 <= d <= 12, 1 <= multiple < b * (d / b.gcd(d))
  claim multiple % b != 0 or multiple % d != 0

  prove b % 2 != 0 or d % 2 != 0 or b.gcd(d) % 2 == 0
  prove every factor in 1..=12 {
    if b % factor == 0 and d % factor == 0 { b.gcd(d) % factor == 0 }
  }
}

// This is why no method's answer is too large for a Fraction.
pub proof fn is_small(problem: Problem) {
  claim problem.left.whole <= 5 and problem.left.bottom <= 12 and problem.left.pieces() <= 72
  claim problem.right.whole <= 5 and problem.right.bottom <= 12 and problem.right.pieces() <= 72
}

pub fn Problem.common_bottom(self) -> Int { @renamed().0.bottom }

// Returns the correct answer as the usual method leaves it, before it's put in lowest terms.
pub fn Problem.solution(self) -> Fraction {
  claim @has_value(result)
  claim never panics
  claim if @topic.operation is :add | :subtract { result.bottom == @renamed().0.bottom }
  claim if @topic.operation is :add {
    result.pieces() == @renamed().0.pieces() + @renamed().1.pieces()
  }

  claim if @topic.operation is :subtract {
    result.pieces() == @renamed().0.pieces() - @renamed().1.pieces()
  }

  (left, right) = @renamed()
  proof is_small(self)
  match @topic.operation {
    :add => Fraction { ..left, whole: left.whole + right.whole, top: left.top + right.top }
    :subtract => {
      first = if left.top < right.top { left.borrowed() } else { left }
      Fraction { ..first, whole: first.whole - right.whole, top: first.top - right.top }
    }
    :multiply => Fraction(@left.pieces() * @right.pieces(), @left.bottom * @right.bottom)
    :divide => Fraction(@left.pieces() * @right.bottom, @left.bottom * @right.pieces())
  }
}
