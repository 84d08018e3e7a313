// The faulty methods that the tutor knows, and the answer that each one gives.
import ./fraction { Fraction, both_equal }
import ./problem { Topic, Problem, is_small, value_is_unique }

pub table Mistake             | topic: Topic {
  add_across                  | :add
  add_larger_bottom           | :add
  add_unchanged_tops          | :add
  add_multiplied_bottoms      | :add
  add_common_bottoms          | :add
  subtract_across             | :subtract
  subtract_larger_bottom      | :subtract
  subtract_unchanged_tops     | :subtract
  subtract_multiplied_bottoms | :subtract
  multiply_crosswise          | :multiply
  multiply_added_bottoms      | :multiply
  multiply_larger_bottom      | :multiply
  multiply_common_bottom      | :multiply
  divide_without_flip         | :divide
  divide_flip_first           | :divide
  divide_flip_both            | :divide
  divide_common_bottom        | :divide
  add_mixed_dropped_carry     | :add_mixed
  add_mixed_across            | :add_mixed
  add_mixed_unchanged_tops    | :add_mixed
  add_mixed_converting        | :add_mixed
  subtract_mixed_reversed     | :subtract_mixed
  subtract_mixed_same_whole   | :subtract_mixed
  subtract_mixed_borrowed_ten | :subtract_mixed
  subtract_mixed_converting   | :subtract_mixed
  multiply_mixed_separately   | :multiply_mixed
  multiply_mixed_lost_top     | :multiply_mixed
  multiply_mixed_crosswise    | :multiply_mixed
  multiply_mixed_converting   | :multiply_mixed
  divide_mixed_separately     | :divide_mixed
  divide_mixed_without_flip   | :divide_mixed
  divide_mixed_flipped_part   | :divide_mixed
  divide_mixed_converting     | :divide_mixed
}

// These words are read by both the learner and the teacher. They aren't a column of Mistake,
// because claims say when a function may be called, and can't say that of a column.
pub table habit_of(mistake: Mistake) -> Str {
  :add_across                  => "adding the bottom numbers together"
  :add_larger_bottom           => "adding the tops and keeping the larger bottom"
  :add_unchanged_tops          => "finding a common bottom but not changing the tops"
  :add_multiplied_bottoms      => "adding the tops and multiplying the bottoms"
  :add_common_bottoms          => "finding a common bottom, then adding the bottoms too"
  :subtract_across             => "subtracting the bottom numbers"
  :subtract_larger_bottom      => "subtracting the tops and keeping the larger bottom"
  :subtract_unchanged_tops     => "finding a common bottom but not changing the tops"
  :subtract_multiplied_bottoms => "subtracting the tops and multiplying the bottoms"
  :multiply_crosswise          => "cross-multiplying"
  :multiply_added_bottoms      => "multiplying the tops and adding the bottoms"
  :multiply_larger_bottom      => "multiplying the tops and keeping the larger bottom"
  :multiply_common_bottom      => "finding a common bottom, then multiplying only the tops"
  :divide_without_flip         => "multiplying without flipping the second fraction"
  :divide_flip_first           => "flipping the first fraction instead of the second"
  :divide_flip_both            => "flipping both fractions"
  :divide_common_bottom        => "dividing the tops and keeping a common bottom"
  :add_mixed_dropped_carry     => "dropping the carried whole"
  :add_mixed_across            => "adding the bottom numbers together"
  :add_mixed_unchanged_tops    => "finding a common bottom but not changing the tops"
  :add_mixed_converting        => "converting by adding the whole number to the top"
  :subtract_mixed_reversed     => "taking the smaller fraction from the larger"
  :subtract_mixed_same_whole   => "borrowing without lowering the whole number"
  :subtract_mixed_borrowed_ten => "borrowing ten instead of a whole"
  :subtract_mixed_converting   => "converting by adding the whole number to the top"
  :multiply_mixed_separately   => "multiplying the wholes and the fractions separately"
  :multiply_mixed_lost_top     => "converting without adding the top"
  :multiply_mixed_crosswise    => "cross-multiplying"
  :multiply_mixed_converting   => "converting by adding the whole number to the top"
  :divide_mixed_separately     => "dividing the wholes and the fractions separately"
  :divide_mixed_without_flip   => "multiplying without flipping the second fraction"
  :divide_mixed_flipped_part   => "flipping only the fraction part"
  :divide_mixed_converting     => "converting by adding the whole number to the top"
}

pub fn mistakes_in(topic: Topic) -> List<Mistake> {
  claim every mistake: Mistake { result.has(mistake) == (mistake.topic == topic) }

  Mistake.all.filter(mistake => mistake.topic == topic)
}

// What each habit's words mean, as the top and the bottom that someone would write. This goes by
// the words that a teacher reads, and not by the mistake's name in the code, so that neither a
// method nor its words can change alone.
spec fn written_by(habit: Str, problem: Problem) -> (Int, Int)? {
  (left, right, common) = (problem.left, problem.right, problem.common_bottom())
  larger = if left.bottom > right.bottom { left.bottom } else { right.bottom }
  (new_left, new_right) = (problem.renamed().0.top, problem.renamed().1.top)
  match problem.topic.operation {
    :add => match habit {
      "adding the bottom numbers together" => (left.top + right.top, left.bottom + right.bottom)
      "adding the tops and keeping the larger bottom" => (left.top + right.top, larger)
      "finding a common bottom but not changing the tops" => (left.top + right.top, common)
      "adding the tops and multiplying the bottoms" =>
        (left.top + right.top, left.bottom * right.bottom)
      "finding a common bottom, then adding the bottoms too" => (new_left + new_right, 2 * common)
      else => none
    }
    :subtract => match habit {
      "subtracting the bottom numbers" => (gap(left.top, right.top), gap(left.bottom, right.bottom))
      "subtracting the tops and keeping the larger bottom" => (gap(left.top, right.top), larger)
      "finding a common bottom but not changing the tops" => (gap(left.top, right.top), common)
      "subtracting the tops and multiplying the bottoms" =>
        (gap(left.top, right.top), left.bottom * right.bottom)
      else => none
    }
    :multiply => match habit {
      "cross-multiplying" => (left.top * right.bottom, left.bottom * right.top)
      "multiplying the tops and adding the bottoms" =>
        (left.top * right.top, left.bottom + right.bottom)
      "multiplying the tops and keeping the larger bottom" => (left.top * right.top, larger)
      "finding a common bottom, then multiplying only the tops" => (new_left * new_right, common)
      else => none
    }
    :divide => match habit {
      "multiplying without flipping the second fraction" => times(left, right)
      "flipping the first fraction instead of the second" =>
        times(Fraction(left.bottom, left.top), right)
      "flipping both fractions" =>
        times(Fraction(left.bottom, left.top), Fraction(right.bottom, right.top))
      "dividing the tops and keeping a common bottom" => (new_left, new_right * common)
      else => none
    }
  }
}

spec fn gap(x: Int, y: Int) -> Int { max(x, y) - min(x, y) }

spec fn times(x: Fraction, y: Fraction) -> (Int, Int) { (x.top * y.top, x.bottom * y.bottom) }

// The same for the habits with mixed numbers, as a whole part, a top and a bottom. It's none where
// the habit has no answer.
spec fn written_with_wholes(habit: Str, problem: Problem) -> (Int, Int, Int)? {
  (left, right, common) = (problem.left, problem.right, problem.common_bottom())
  (new_left, new_right) = (problem.renamed().0.top, problem.renamed().1.top)
  (left_sum, right_sum) = (left.whole + left.top, right.whole + right.top)
  match problem.topic {
    :add_mixed => match habit {
      "dropping the carried whole" => (
        left.whole + right.whole,
        new_left + new_right - if new_left + new_right >= common { common } else { 0 },
        common,
      )
      "adding the bottom numbers together" =>
        (left.whole + right.whole, left.top + right.top, left.bottom + right.bottom)
      "finding a common bottom but not changing the tops" =>
        (left.whole + right.whole, left.top + right.top, common)
      "converting by adding the whole number to the top" =>
        (0, left_sum * (common / left.bottom) + right_sum * (common / right.bottom), common)
      else => none
    }
    :subtract_mixed => match habit {
      "taking the smaller fraction from the larger" =>
        (left.whole - right.whole, gap(new_left, new_right), common)
      "borrowing without lowering the whole number" =>
        difference((left.whole, new_left + common), (right.whole, new_right), common)
      "borrowing ten instead of a whole" =>
        difference((left.whole - 1, new_left + 10), (right.whole, new_right), common)
      "converting by adding the whole number to the top" => difference(
        (0, left_sum * (common / left.bottom)),
        (0, right_sum * (common / right.bottom)),
        common,
      )
      else => none
    }
    :multiply_mixed => match habit {
      "multiplying the wholes and the fractions separately" =>
        (left.whole * right.whole, left.top * right.top, left.bottom * right.bottom)
      "converting without adding the top" =>
        (0, (left.whole * left.bottom) * (right.whole * right.bottom), left.bottom * right.bottom)
      "cross-multiplying" => (0, left.pieces() * right.bottom, left.bottom * right.pieces())
      "converting by adding the whole number to the top" =>
        (0, left_sum * right_sum, left.bottom * right.bottom)
      else => none
    }
    :divide_mixed => match habit {
      "dividing the wholes and the fractions separately" if left.whole % right.whole == 0 =>
        (left.whole / right.whole, left.top * right.bottom, left.bottom * right.top)
      "multiplying without flipping the second fraction" =>
        (0, left.pieces() * right.pieces(), left.bottom * right.bottom)
      "flipping only the fraction part" =>
        (0, left.pieces() * (right.whole * right.top + right.bottom), left.bottom * right.top)
      "converting by adding the whole number to the top" =>
        (0, left_sum * right.bottom, left.bottom * right_sum)
      else => none
    }
    else => none
  }
}

// Subtracts the wholes and the tops, unless that gives zero or needs a negative number.
spec fn difference(x: (Int, Int), y: (Int, Int), bottom: Int) -> (Int, Int, Int)? {
  if x.0 < y.0 or x.1 < y.1 or x == y { none } else { (x.0 - y.0, x.1 - y.1, bottom) }
}

// Returns what someone with this habit would write. It's none for another topic's problem, and
// where the habit leads to a zero or a negative number. A learner who subtracts proper fractions
// takes the smaller number from the larger.
fn Mistake.answer(self, problem: Problem) -> Fraction? {
  claim never panics
  claim if problem.topic != @topic {
    result is none
  } else if @topic.is_mixed() {
    written_with_wholes(habit_of(self), problem)
      == if result is some(answer) { (answer.whole, answer.top, answer.bottom) } else { none }
  } else {
    written_by(habit_of(self), problem) is some((top, bottom)) and match result {
      some(answer) => answer.whole == 0 and answer.top == top and answer.bottom == bottom
      none => top == 0 or bottom == 0
    }
  }

  if problem.topic != @topic { return none }
  (a, b, c, d) = (problem.left.top, problem.left.bottom, problem.right.top, problem.right.bottom)
  (m, n) = (problem.left.whole, problem.right.whole)
  (left, right) = problem.renamed()
  common = left.bottom
  proof is_small(problem)
  (whole, top, bottom): (Int, Int, Int) = match self {
    :add_across | :add_mixed_across => (m + n, a + c, b + d)
    :add_larger_bottom => (0, a + c, max(b, d))
    :add_unchanged_tops | :add_mixed_unchanged_tops => (m + n, a + c, common)
    :add_multiplied_bottoms => (0, a + c, b * d)
    :add_common_bottoms => (0, left.top + right.top, common + common)
    :subtract_across => (0, (a - c).abs(), (b - d).abs())
    :subtract_larger_bottom => (0, (a - c).abs(), max(b, d))
    :subtract_unchanged_tops => (0, (a - c).abs(), common)
    :subtract_multiplied_bottoms => (0, (a - c).abs(), b * d)
    :multiply_crosswise => (0, a * d, b * c)
    :multiply_added_bottoms => (0, a * c, b + d)
    :multiply_larger_bottom => (0, a * c, max(b, d))
    :multiply_common_bottom => (0, left.top * right.top, common)
    :divide_without_flip => (0, a * c, b * d)
    :divide_flip_first => (0, b * c, a * d)
    :divide_flip_both => (0, b * d, a * c)
    :divide_common_bottom => (0, left.top, right.top * common)
    :add_mixed_dropped_carry => {
      tops = left.top + right.top
      (m + n, if tops < common { tops } else { tops - common }, common)
    }
    :add_mixed_converting => (0, (m + a) * (common / b) + (n + c) * (common / d), common)
    :subtract_mixed_reversed => (m - n, right.top - left.top, common)
    :subtract_mixed_same_whole => (m - n, left.top + common - right.top, common)
    :subtract_mixed_borrowed_ten => (m - 1 - n, left.top + 10 - right.top, common)
    :subtract_mixed_converting => (0, (m + a) * (common / b) - (n + c) * (common / d), common)
    :multiply_mixed_separately => (m * n, a * c, b * d)
    :multiply_mixed_lost_top => (0, (m * b) * (n * d), b * d)
    :multiply_mixed_crosswise => (0, (m * b + a) * d, b * (n * d + c))
    :multiply_mixed_converting => (0, (m + a) * (n + c), b * d)
    :divide_mixed_separately => if m % n == 0 { (m / n, a * d, b * c) } else { return none }
    :divide_mixed_without_flip => (0, (m * b + a) * (n * d + c), b * d)
    :divide_mixed_flipped_part => (0, (m * b + a) * (n * c + d), b * c)
    :divide_mixed_converting => (0, (m + a) * d, b * (n + c))
  }

  if top < 0 or whole + top == 0 or bottom == 0 { none } else { Fraction { whole, top, bottom } }
}

// A faulty method sometimes lands on the correct value, and such a problem says nothing about it.
pub fn Mistake.wrong_answer(self, problem: Problem) -> Fraction? {
  claim if result is some(answer) { not problem.has_value(answer) }
  claim result
    == if @answer(problem) is some(answer) and not problem.has_value(answer) {
      answer
    } else {
      none
    }

  answer = try @answer(problem)
  solution = problem.solution()
  proof value_is_unique(problem, solution, answer)
  if answer.equals(solution) { none } else { answer }
}

// Returns whether this mistake leads to a wrong answer that has this value.
pub fn Mistake.gives(self, problem: Problem, value: Fraction) -> Bool {
  claim result
    == (@wrong_answer(problem) is some(answer)
      and answer.pieces() * value.bottom == value.pieces() * answer.bottom)
  claim if result { not problem.has_value(value) }

  answer = @wrong_answer(problem) else return false
  prove if answer.equals(value) { not problem.has_value(value) } by {
    if problem.has_value(value) { value_is_unique(problem, value, answer) }
  }

  answer.equals(value)
}

// A mistake gives just one value.
pub proof fn gives_one_value(mistake: Mistake, problem: Problem, one: Fraction, other: Fraction) {
  require mistake.gives(problem, one)
  claim mistake.gives(problem, other) == one.equals(other)

  if mistake.wrong_answer(problem) is some(answer) { both_equal(answer, one, other) }
}

// This mistake leads to a wrong answer that no other mistake gives.
pub spec fn Mistake.has_own_answer(self, problem: Problem) -> Bool {
  @wrong_answer(problem) is some(answer)
    and every other: Mistake { other.gives(problem, answer) == (other == self) }
}

const why_converting_fails = "Each whole is cut into pieces, so multiply it by the bottom before you add the top. $3.50 is 7 half dollars, so 3 1/2 is 7/2, not 4/2."

// Tells the learner why this can't be the method.
pub table why_it_fails(mistake: Mistake) -> Str {
  :add_across or :add_common_bottoms                      => "The bottom number is the size of the pieces, so it isn't added. Two half dollars make a whole dollar, but adding the bottoms gives 1/2 + 1/2 = 2/4."
  :add_larger_bottom or :subtract_larger_bottom           => "Different bottoms mean different sizes of piece, like dimes and quarters. Rewrite both fractions in pieces of one size before you count them."
  :add_unchanged_tops or :subtract_unchanged_tops         => "A common bottom is the right idea. But smaller pieces means more of them, so the top has to change too. Half a dollar is 2 quarters, not 1."
  :add_multiplied_bottoms or :subtract_multiplied_bottoms => "Multiplying the bottoms does give a common bottom. But each top has to be multiplied by the same number as its bottom: 1/2 is 3/6, not 1/6."
  :subtract_across                                        => "The bottom number is the size of the pieces, so it isn't subtracted. Three quarters less half a dollar is one quarter, but this way gives 2/2."
  :multiply_crosswise                                     => "Cross-multiplying is for comparing fractions. To multiply, go straight across. Half of a half dollar is a quarter, but this way gives 2/2."
  :multiply_added_bottoms                                 => "The bottoms are multiplied too. Cut something in 2, then cut each piece in 3, and you have 6 pieces, not 5. So 1/2 × 1/3 is 1/6."
  :multiply_larger_bottom or :multiply_common_bottom      => "Keeping a common bottom is for adding and subtracting. A part of a part is a smaller piece: half of a half dollar is a quarter, not a half."
  :divide_without_flip                                    => "Dividing asks how many fit. Two quarters fit in a half dollar, so 1/2 ÷ 1/4 is 2. Multiplying without the flip gives 1/8."
  :divide_flip_first                                      => "Only the fraction after the ÷ is flipped. Two quarters fit in a half dollar, so 1/2 ÷ 1/4 is 2. Flipping the first one gives 2/4."
  :divide_flip_both                                       => "Only the fraction after the ÷ is flipped. Two quarters fit in a half dollar, so 1/2 ÷ 1/4 is 2. Flipping both gives 8."
  :divide_common_bottom                                   => "Dividing asks how many fit, so the bottom isn't kept. One quarter fits in two quarters 2 times, so 2/4 ÷ 1/4 is 2, not 2/4."
  :add_mixed_dropped_carry                                => "When the pieces make a whole, it joins the other wholes. $1.50 and $1.50 make $3, so 1 1/2 + 1 1/2 is 3. Dropping that whole leaves 2."
  :add_mixed_across                                       => "The bottom number is the size of the pieces, so it isn't added. $1.50 and $1.50 make $3, but adding the bottoms gives 1 1/2 + 1 1/2 = 2 2/4."
  :add_mixed_unchanged_tops                               => "Smaller pieces means more of them, so the top changes with the bottom. Half a dollar is 2 quarters, so 1 1/2 + 1 1/4 is 2 3/4, not 2 2/4."
  :subtract_mixed_reversed                                => "Order matters. If the first fraction is too small, borrow a whole. $3.25 less $1.75 is $1.50, but this way gives 3 1/4 - 1 3/4 = 2 2/4."
  :subtract_mixed_same_whole                              => "A whole that's cut into pieces is no longer one of the wholes. Change one of 3 dollars into quarters, and 3 1/4 becomes 2 5/4, not 3 5/4."
  :subtract_mixed_borrowed_ten                            => "A whole has as many pieces as the bottom says, and that isn't always ten. A dollar is 4 quarters, so 3 1/4 becomes 2 5/4, not 2 11/4."
  :multiply_mixed_separately                              => "Each part has to multiply both parts of the other number, so convert first. 1 1/2 × 1 1/2 is 3/2 × 3/2 = 2 1/4, but this way gives 1 1/4."
  :multiply_mixed_lost_top                                => "The top counts pieces too, so add it after you multiply. $3.50 is 7 half dollars, so 3 1/2 is 7/2. Without the top it's 6/2, which is only 3."
  :multiply_mixed_crosswise                               => "Cross-multiplying is for comparing fractions. To multiply, go straight across. 1 1/2 × 1 1/2 is 3/2 × 3/2 = 9/4, but this way gives 6/6."
  :divide_mixed_separately                                => "Dividing asks how often the entire second number fits, so convert first. 1 1/4 fits in 2 1/2 just twice, but this way gives 2 4/2, which is 4."
  :divide_mixed_without_flip                              => "Dividing asks how many fit. $1.25 fits in $2.50 twice, so 2 1/2 ÷ 1 1/4 is 2. Multiplying without the flip gives 25/8."
  :divide_mixed_flipped_part                              => "The entire number is flipped, so convert it first. 1 1/4 is 5/4, which flips to 4/5. Flipping only the fraction gives 1 4/1, which is 5."
  :add_mixed_converting or :subtract_mixed_converting     => why_converting_fails
  :multiply_mixed_converting or :divide_mixed_converting  => why_converting_fails
}
