import ./helpers { answer_of, problem_of, question_of }
import ./mistake { mistakes_in }
import ./problem { Topic, every_problem }

test "mistakes that give one answer share a choice" {
  question = question_of("1/2 + 1/4")
  expect "{question.choices}" == "[3/4, 2/6, 2/4, 2/8]"
  expect question.choice_for(:add_larger_bottom) == 2
  expect question.choice_for(:add_unchanged_tops) == 2
  expect question.choice_for(:add_common_bottoms) is none
}

test "a problem with too few wrong answers makes no question" {
  expect Question.of(problem_of("1/5 + 2/5"), mistakes_in(:add)) is none
}

test "the correct choice starts first, each other comes from a mistake, and shuffling keeps them" {
  topic = each(Topic.all)
  mistakes = mistakes_in(topic)
  var rng = random.new(0)
  for problem in every_problem(topic) {
    question = Question.of(problem, mistakes) else continue
    shuffled = question.shuffled(edit rng)
    for position, choice in question.choices {
      expect problem.has_value(choice) == (position == 0) and shuffled.choices.has(choice)
      expect mistakes.any(mistake => mistake.gives(problem, choice)) == (position != 0)
    }
  }
}

test "an answer fits every mistake that gives it, and passes over the others on offer" {
  answer = answer_of("1/2 + 1/4 = 2/4")
  expect not answer.is_correct()
  expect Mistake.all.filter(it => answer.fits(it)) == [:add_larger_bottom, :add_unchanged_tops]
  expect Mistake.all.filter(it => answer.passes_over(it)) == [:add_across, :add_multiplied_bottoms]
}

test "a correct answer fits no mistake, and nor does a missing one" {
  expect answer_of("1/2 + 1/4 = 3/4").is_correct() and not answer_of("1/2 + 1/4 = ?").is_correct()
  answer = answer_of(each("1/2 + 1/4 = 3/4", "1/2 + 1/4 = ?"))
  expect not Mistake.all.any(mistake => answer.fits(mistake))
}
