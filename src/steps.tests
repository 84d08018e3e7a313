import ./helpers { problem_of, simplest_form }
import ./problem { Topic, every_problem }

fn instructions(text: Str) -> List<Text> {
  steps_for(problem_of(text)).map(step => step.instruction)
}

fn end_of(text: Str) -> Text {
  some(:single(last)) = steps_for(problem_of(text)).last()?.work else panic("there's no answer")
  "{last}"
}

fn is_value_of(work: Work, problem: Problem) -> Bool {
  problem.has_value(match work {
    :single(value) => value
    :pair(x, :add, y) =>
      Fraction(x.pieces() * y.bottom + y.pieces() * x.bottom, x.bottom * y.bottom)
    :pair(x, :subtract, y) =>
      Fraction(x.pieces() * y.bottom - y.pieces() * x.bottom, x.bottom * y.bottom)
    :pair(x, :multiply, y) => Fraction(x.pieces() * y.pieces(), x.bottom * y.bottom)
    :pair(x, :divide, y) => Fraction(x.pieces() * y.bottom, x.bottom * y.pieces())
  })
}

test "all that's written for any problem has its value, and it ends in simplest form" {
  for problem in every_problem(each(Topic.all)) {
    written = steps_for(problem).filter_map(step => step.work)
    expect written.all(work => is_value_of(work, problem))
    some(:single(last)) = written.last() else panic("the steps don't end in one number")
    expect "{last}" == "{simplest_form(problem.solution())}"
  }
}

// Returns a sentence with # in place of each number, and those numbers.
fn split_numbers(sentence: Str) -> (Text, List<Int>) {
  var wording = "", numbers = List<Int>()
  for run in sentence.bytes.chunks_by(byte => byte.is_digit()) {
    if run[0].is_digit() {
      numbers.push(run.to_int() else panic("not a number"))
      wording.push('#')
    } else {
      wording.add(run.utf8_lossy())
    }
  }

  (wording, numbers)
}

expect split_numbers("Add: 12 + 3.") == ("Add: # + #.", [12, 3])

// What a learner has written, who does just what each sentence says.
type Paper {
  left: Fraction,
  operation: Operation,
  right: Fraction,
  common_bottom: Int? = none,
  renamed_count: Int = 0,
  whole: Int = 0,
  top: Int? = none,
  work: Work? = none,
  trade: (Fraction, Fraction)? = none,
}

// Expects the sentence to be true, and to be about the numbers that are on the paper.
fn Paper.follow(edit self, sentence: Str) {
  (wording, numbers) = split_numbers(sentence)
  (a, b, c, d) = (@left.top, @left.bottom, @right.top, @right.bottom)
  match wording {
    "The bottoms are the same, so the pieces are the same size." => expect b == d
    "The pieces must be the same size, so find a common bottom. The smallest number that both # and # go into is #." => {
      var smallest = b
      while smallest % d != 0 { smallest += b }
      expect b != d and numbers == [b, d, smallest]
      @common_bottom = smallest
    }
    "#/# already has # on the bottom." => {
      before = @next_to_rename()
      expect numbers == [before.top, before.bottom, before.bottom]
      @write_renamed(before)
    }
    "Multiply the top and bottom of #/# by # to get #/#." => {
      (before, factor) = (@next_to_rename(), numbers[2])
      after = Fraction { ..before, top: before.top * factor, bottom: before.bottom * factor }
      expect factor > 1 and numbers == [before.top, before.bottom, factor, after.top, after.bottom]
      @write_renamed(after)
    }
    "Add the wholes: # + # = #." => {
      @whole = @left.whole + @right.whole
      expect @operation == :add and numbers == [@left.whole, @right.whole, @whole]
    }
    "Add the tops: # + # = #. The bottom stays #." => {
      expect @operation == :add and b == d and numbers == [a, c, a + c, b]
      @work = :single(Fraction { whole: @whole, top: a + c, bottom: b })
    }
    "Carry a whole. #/# is #, so # #/# becomes # #/#."
        | "Carry a whole. #/# is #, so # #/# becomes #." => {
      before = @answer()
      after = Fraction { whole: before.whole + 1, top: before.top - b, bottom: b }
      expect sentence == "Carry a whole. {b}/{b} is 1, so {before} becomes {after}."
      @work = :single(after)
      @trade = (Fraction(before.top, b), Fraction { ..after, whole: 1 })
    }
    "# has no fraction part, so the common bottom is #." => {
      expect a == 0 and numbers == [@left.whole, d]
      @left = Fraction { ..@left, bottom: d }
    }
    "There aren't enough pieces to take away #/#, so borrow a whole." =>
      expect @operation == :subtract and b == d and a < c and numbers == [c, d]
    "# is #/#, so # #/# becomes # #/#." | "# is #/#, so # becomes # #/#." => {
      after = Fraction { whole: @left.whole - 1, top: a + b, bottom: b }
      expect sentence == "1 is {b}/{b}, so {@left} becomes {after}."
      @left = after
      @work = :pair(@left, @operation, @right)
      @trade = (Fraction { whole: 1, top: a, bottom: b }, Fraction(a + b, b))
    }
    "Subtract the wholes: # - # = #." => {
      @whole = @left.whole - @right.whole
      expect @operation == :subtract and numbers == [@left.whole, @right.whole, @whole]
    }
    "Subtract the tops: # - # = #. The bottom stays #." => {
      expect @operation == :subtract and b == d and numbers == [a, c, a - c, b]
      @work = :single(Fraction { whole: @whole, top: a - c, bottom: b })
    }
    "Convert # #/#: # × # + # = #, so it becomes #/#." => {
      Fraction { whole, top, bottom } = @next_to_rename()
      sum = whole * bottom + top
      expect numbers == [whole, top, bottom, whole, bottom, top, sum, sum, bottom]
      @rewrite_next(Fraction(sum, bottom))
    }
    "Keep the first fraction. Change ÷ to ×. Flip the second fraction, so #/# becomes #/#." => {
      expect @left.whole == 0 and @right.whole == 0
      expect @operation == :divide and numbers == [c, d, d, c]
      (@operation, @right) = (:multiply, Fraction(d, c))
      @work = :pair(@left, :multiply, @right)
    }
    "Multiply the tops: # × # = #." => {
      expect @operation == :multiply and numbers == [a, c, a * c]
      expect @left.whole == 0 and @right.whole == 0
      @top = a * c
    }
    "Multiply the bottoms: # × # = #." => {
      expect numbers == [b, d, b * d]
      @work = :single(Fraction(@top else panic("the tops come first"), b * d))
    }
    "Simplify. Divide the top and bottom by # to get #/#."
        | "Simplify. Divide the top and bottom by # to get #." => {
      (factor, after) = (numbers[0], Fraction(numbers[1], numbers.get(2) else 1))
      expect factor > 1 and @answer() == Fraction(after.top * factor, after.bottom * factor)
      @work = :single(after)
    }
    "Simplify. Divide the top and bottom by # to get # #/#." => {
      [factor, whole, top, bottom] = numbers else panic("the wording has four numbers")
      expect factor > 1
        and @answer() == Fraction { whole, top: top * factor, bottom: bottom * factor }
      @work = :single(Fraction { whole, top, bottom })
    }
    "# ÷ # is # with # left over, so you can also write # #/#." => {
      (top, bottom, whole, left_over) = (@answer().top, @answer().bottom, numbers[2], numbers[3])
      expect numbers == [top, bottom, whole, left_over, whole, left_over, bottom]
      expect whole > 0 and 0 < left_over < bottom and whole * bottom + left_over == top
      @work = :single(Fraction { whole, top: left_over, bottom })
    }
    else => panic("nothing checks this sentence: {sentence}")
  }
}

fn Paper.next_to_rename(self) -> Fraction { [@left, @right][@renamed_count] }

fn Paper.write_renamed(edit self, value: Fraction) {
  expect value.bottom == @common_bottom
  @rewrite_next(value)
}

fn Paper.rewrite_next(edit self, value: Fraction) {
  if @renamed_count == 0 { @left = value } else { @right = value }
  @renamed_count += 1
  @work = :pair(@left, @operation, @right)
}

fn Paper.answer(self) -> Fraction {
  some(:single(value)) = @work else panic("there's no answer on the paper")
  value
}

test "every sentence for any problem is true, and following it gives what's written beside it" {
  for problem in every_problem(each(Topic.all)) {
    var paper = Paper {
      left: problem.left,
      operation: problem.topic.operation,
      right: problem.right,
    }

    for step in steps_for(problem) {
      before = paper.work
      for sentence in step.instruction.lines() { paper.follow(sentence) }
      expect step.work == if paper.work == before { none } else { paper.work }
      expect step.trade == paper.trade.take()
    }

    // An answer above one ends as a whole or a mixed number.
    expect paper.work is some(:single(last)) and (last.top < last.bottom or last.bottom == 1)
  }
}

test "adding" {
  expect instructions("5/6 + 1/2") == [
    "The pieces must be the same size, so find a common bottom. The smallest number that both 6 and 2 go into is 6.",
    "5/6 already has 6 on the bottom.\nMultiply the top and bottom of 1/2 by 3 to get 3/6.",
    "Add the tops: 5 + 3 = 8. The bottom stays 6.",
    "Simplify. Divide the top and bottom by 2 to get 4/3.",
    "4 ÷ 3 is 1 with 1 left over, so you can also write 1 1/3.",
  ]
}

test "adding mixed numbers carries if it must" {
  expect instructions("3 1/2 + 1 5/6")[1..] == [
    "Multiply the top and bottom of 1/2 by 3 to get 3/6.\n5/6 already has 6 on the bottom.",
    "Add the wholes: 3 + 1 = 4.\nAdd the tops: 3 + 5 = 8. The bottom stays 6.",
    "Carry a whole. 6/6 is 1, so 4 8/6 becomes 5 2/6.",
    "Simplify. Divide the top and bottom by 2 to get 5 1/3.",
  ]
  expect instructions("2 1/4 + 1 1/3").last()
    == "Add the wholes: 2 + 1 = 3.\nAdd the tops: 3 + 4 = 7. The bottom stays 12."
}

test "subtracting" {
  expect instructions("4/5 - 1/5") == [
    "The bottoms are the same, so the pieces are the same size.",
    "Subtract the tops: 4 - 1 = 3. The bottom stays 5.",
  ]
}

test "subtracting mixed numbers borrows, and may end with no whole part" {
  expect instructions("3 1/2 - 1 2/3")[2..] == [
    "There aren't enough pieces to take away 4/6, so borrow a whole.\n1 is 6/6, so 3 3/6 becomes 2 9/6.",
    "Subtract the wholes: 2 - 1 = 1.\nSubtract the tops: 9 - 4 = 5. The bottom stays 6.",
  ]
  expect instructions("5 - 2 1/3") == [
    "5 has no fraction part, so the common bottom is 3.",
    "There aren't enough pieces to take away 1/3, so borrow a whole.\n1 is 3/3, so 5 becomes 4 3/3.",
    "Subtract the wholes: 4 - 2 = 2.\nSubtract the tops: 3 - 1 = 2. The bottom stays 3.",
  ]
  expect end_of("3 1/2 - 1 2/3") == "1 5/6" and end_of("5 - 2 1/3") == "2 2/3"
  expect end_of("2 1/4 - 1 2/3") == "7/12"
}

test "multiplying" {
  expect instructions("2/3 × 4/5")
    == ["Multiply the tops: 2 × 4 = 8.", "Multiply the bottoms: 3 × 5 = 15."]
}

test "multiplying mixed numbers converts them, and converts back" {
  expect instructions("3 1/2 × 1 2/3") == [
    "Convert 3 1/2: 3 × 2 + 1 = 7, so it becomes 7/2.\nConvert 1 2/3: 1 × 3 + 2 = 5, so it becomes 5/3.",
    "Multiply the tops: 7 × 5 = 35.",
    "Multiply the bottoms: 2 × 3 = 6.",
    "35 ÷ 6 is 5 with 5 left over, so you can also write 5 5/6.",
  ]
  expect end_of("3 1/3 × 1 1/2") == "5"
}

test "dividing" {
  expect instructions("3/4 ÷ 1/8") == [
    "Keep the first fraction. Change ÷ to ×. Flip the second fraction, so 1/8 becomes 8/1.",
    "Multiply the tops: 3 × 8 = 24.",
    "Multiply the bottoms: 4 × 1 = 4.",
    "Simplify. Divide the top and bottom by 4 to get 6.",
  ]
}

test "dividing mixed numbers" {
  expect instructions("3 1/2 ÷ 1 2/3")[1..] == [
    "Keep the first fraction. Change ÷ to ×. Flip the second fraction, so 5/3 becomes 3/5.",
    "Multiply the tops: 7 × 3 = 21.",
    "Multiply the bottoms: 2 × 5 = 10.",
    "21 ÷ 10 is 2 with 1 left over, so you can also write 2 1/10.",
  ]
}
