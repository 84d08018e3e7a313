import ./helpers { fraction_of, problem_of }

// A mixed number has a space in it, so those answers have commas between them.
fn wrong_answers(text: Str) -> Text {
  problem = problem_of(text)
  mistakes_in(problem.topic)
    .map(mistake => if mistake.wrong_answer(problem) is some(answer) { "{answer}" } else { "-" })
    .join(if problem.topic.is_mixed() { ", " } else { " " })
}

// These were worked by hand, in the order of the table of mistakes.
expect wrong_answers("3/4 + 1/6") == "4/10 4/6 4/12 4/24 11/24"
expect wrong_answers("3/4 - 1/6") == "2/2 2/6 2/12 2/24"
expect wrong_answers("3/4 × 5/6") == "18/20 15/10 15/6 90/12"
expect wrong_answers("3/4 ÷ 5/6") == "15/24 20/18 24/15 9/120"

// In these, the larger bottom comes first.
expect wrong_answers("1/6 + 1/4") == "2/10 2/6 2/12 2/24 5/24"
expect wrong_answers("5/6 - 1/4") == "4/2 4/6 4/12 4/24"
expect wrong_answers("5/6 × 3/4") == "20/18 15/10 15/6 90/12"
expect wrong_answers("5/6 ÷ 3/4") == "15/24 18/20 24/15 10/108"

expect wrong_answers("3 1/2 + 1 2/3") == "4 1/6, 4 3/5, 4 3/6, 18/6"
expect wrong_answers("3 1/2 - 1 2/3") == "2 1/6, 2 5/6, 1 9/6, 6/6"
expect wrong_answers("5 - 2 1/3") == "3 1/3, 3 2/3, 2 9/3, 12/3"
expect wrong_answers("3 1/2 × 1 2/3") == "3 2/6, 18/6, 21/10, 12/6"
expect wrong_answers("3 1/2 ÷ 1 2/3") == "3 3/4, 35/6, 35/4, 12/6"

test "dividing separately has no answer unless one whole part goes into the other" {
  expect wrong_answers("2 1/2 ÷ 3 1/3") == "-, 50/6, 30/2, 9/8"
  expect wrong_answers("3 1/2 ÷ 2 1/3") == "-, 49/6, 35/2, 12/6"
}

test "borrowing ten has no answer where it's right, or leaves too few pieces" {
  expect wrong_answers("3 1/2 - 1 3/5") == "2 1/10, 2 9/10, -, 12/10"
  expect wrong_answers("3 1/8 - 1 2/3") == "2 13/24, 2 11/24, -, -"
}

test "a habit with mixed numbers has no answer where it would give zero or less" {
  expect wrong_answers("2 1/3 - 1 2/3") == "1 1/3, 1 2/3, 9/3, -"
  expect wrong_answers("2 1/4 - 1 5/6") == "1 7/12, 1 5/12, 3/12, -"
  expect wrong_answers("2 1/5 - 1 3/4") == "1 11/20, 1 9/20, -, -"
}

test "dropping the carried whole has no answer with nothing to carry, and may leave no pieces" {
  expect wrong_answers("2 1/4 + 1 1/3") == "-, 3 2/7, 3 2/12, 17/12"
  expect wrong_answers("2 1/2 + 1 1/2") == "3, 3 2/4, -, 5/2"
}

test "a learner who subtracts takes the smaller top from the larger" {
  expect wrong_answers("3/4 - 5/8") == "2/4 2/8 2/8 2/32"
}

test "the reason why a habit fails works an example by that habit" {
  (mistake, problem, written, words): (Mistake, Str, Str, Str) = each(
    (:add_across, "1/2 + 1/2", "2/4", "1/2 + 1/2 = 2/4"),
    (:add_common_bottoms, "1/2 + 1/2", "2/4", "1/2 + 1/2 = 2/4"),
    (
      :subtract_across,
      "3/4 - 1/2",
      "2/2",
      "less half a dollar is one quarter, but this way gives 2/2",
    ),
    (:multiply_crosswise, "1/2 × 1/2", "2/2", "half dollar is a quarter, but this way gives 2/2"),
    (:multiply_added_bottoms, "1/2 × 1/3", "1/5", "6 pieces, not 5"),
    (:multiply_larger_bottom, "1/2 × 1/2", "1/2", "is a quarter, not a half"),
    (:multiply_common_bottom, "1/2 × 1/2", "1/2", "is a quarter, not a half"),
    (:divide_without_flip, "1/2 ÷ 1/4", "1/8", "without the flip gives 1/8"),
    (:divide_flip_first, "1/2 ÷ 1/4", "2/4", "Flipping the first one gives 2/4"),
    (:divide_flip_both, "1/2 ÷ 1/4", "8/1", "Flipping both gives 8"),
    (:divide_common_bottom, "2/4 ÷ 1/4", "2/4", "is 2, not 2/4"),
    (
      :add_mixed_dropped_carry,
      "1 1/2 + 1 1/2",
      "2 0/2",
      "1 1/2 + 1 1/2 is 3. Dropping that whole leaves 2.",
    ),
    (:add_mixed_across, "1 1/2 + 1 1/2", "2 2/4", "1 1/2 + 1 1/2 = 2 2/4"),
    (:add_mixed_unchanged_tops, "1 1/2 + 1 1/4", "2 2/4", "1 1/2 + 1 1/4 is 2 3/4, not 2 2/4"),
    (:add_mixed_converting, "3 1/2 + 1 1/2", "6/2", "3 1/2 is 7/2, not 4/2"),
    (:subtract_mixed_reversed, "3 1/4 - 1 3/4", "2 2/4", "3 1/4 - 1 3/4 = 2 2/4"),
    (:subtract_mixed_same_whole, "3 1/4 - 1 3/4", "2 2/4", "3 1/4 becomes 2 5/4, not 3 5/4"),
    (:subtract_mixed_borrowed_ten, "3 1/4 - 1 3/4", "1 8/4", "3 1/4 becomes 2 5/4, not 2 11/4"),
    (:subtract_mixed_converting, "3 1/2 - 1 2/3", "6/6", "3 1/2 is 7/2, not 4/2"),
    (:multiply_mixed_separately, "1 1/2 × 1 1/2", "1 1/4", "= 2 1/4, but this way gives 1 1/4"),
    (:multiply_mixed_lost_top, "3 1/2 × 1 1/2", "12/4", "Without the top it's 6/2"),
    (:multiply_mixed_crosswise, "1 1/2 × 1 1/2", "6/6", "= 9/4, but this way gives 6/6"),
    (:multiply_mixed_converting, "3 1/2 × 1 1/2", "8/4", "3 1/2 is 7/2, not 4/2"),
    (
      :divide_mixed_separately,
      "2 1/2 ÷ 1 1/4",
      "2 4/2",
      "in 2 1/2 just twice, but this way gives 2 4/2",
    ),
    (:divide_mixed_without_flip, "2 1/2 ÷ 1 1/4", "25/8", "without the flip gives 25/8"),
    (:divide_mixed_flipped_part, "2 1/2 ÷ 1 1/4", "25/2", "gives 1 4/1, which is 5"),
    (:divide_mixed_converting, "3 1/2 ÷ 1 2/3", "12/6", "3 1/2 is 7/2, not 4/2"),
  )
  expect mistake.wrong_answer(problem_of(problem)) == fraction_of(written)
  expect why_it_fails(mistake).contains(words)
}

test "a reason with no worked example is still about its own habit" {
  (mistakes, words): ([Mistake; 2], Str) = each(
    (
      [:add_larger_bottom, :subtract_larger_bottom],
      "Different bottoms mean different sizes of piece",
    ),
    ([:add_unchanged_tops, :subtract_unchanged_tops], "the top has to change too"),
    ([:add_multiplied_bottoms, :subtract_multiplied_bottoms], "Multiplying the bottoms does give"),
  )
  expect Mistake.all.filter(mistake => why_it_fails(mistake).contains(words)) == mistakes
}

test "a habit that lands on the correct value gives no wrong answer" {
  expect wrong_answers("1/5 + 2/5") == "3/10 - - 3/25 3/10"
}

test "a habit that leads to a zero gives no answer" {
  expect wrong_answers("1/2 - 1/3") == "- - - -"
  expect wrong_answers("4/5 - 1/5") == "- - - 3/25"
}

test "a mistake gives a value however that's written, and only in its own topic" {
  expect Mistake.add_across.gives(problem_of("1/2 + 1/4"), fraction_of(each("2/6", "1/3")))
  expect not Mistake.add_across.gives(problem_of("1/2 × 1/4"), fraction_of("2/6"))
}
