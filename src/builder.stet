// Builds the next question from the answers so far.
import random
import ./diagnosis { suspects }
import ./mistake { Mistake, mistakes_in }
import ./problem { Operation, Problem, every_problem }
import ./question { Answer, Question, choice_count, wrong_count }

// This keeps the arithmetic easy, so that a wrong answer comes from the method and not the numbers.
const max_common_bottom = 24

// Taking the best of a few questions, and not the best of all, gives classmates different ones.
const sample_size = 12

pub fn is_friendly(problem: Problem) -> Bool {
  problem.common_bottom() <= max_common_bottom
    and problem.left != problem.right
    and [problem.left, problem.right].all(
      it => it == it.in_lowest_terms() and it.bottom is not 7 | 11
    )
}

// Returns whether this mistake has a wrong choice to itself, which no other mistake gives.
fn singles_out(question: Question, mistake: Mistake) -> Bool {
  position = question.choice_for(mistake) else return false
  choice = question.choices[position]
  Mistake.all.all(other => other.gives(question.problem, choice) == (other == mistake))
}

fn times_offered(answers: [Answer], mistake: Mistake) -> Int {
  answers.count(answer => answer.question.choice_for(mistake) is not none)
}

// Returns every question that singles out all of `leading`. Any choices that are left go to the
// first of `others`.
fn questions_separating(
  operation: Operation,
  leading: [Mistake],
  others: [Mistake],
  edit rng: random.Rng,
) -> List<Question> {
  claim every question in result { question.problem.operation == operation }

  mistakes = leading + others
  every_problem(operation)
    .filter(problem => is_friendly(problem))
    .filter_map(problem => Question.of(problem, mistakes, rng.below(choice_count)))
    .filter(question => leading.all(mistake => singles_out(question, mistake)))
}

pub fn next_question(operation: Operation, answers: [Answer], edit rng: random.Rng) -> Question {
  // Each of the leading suspects has a choice to itself, so the answer tells them apart.
  claim every mistake in suspects(answers).first_items(wrong_count) { singles_out(result, mistake) }
  claim result.problem.operation == operation

  suspected = suspects(answers)
  var others = mistakes_in(operation)
  rng.shuffle(edit others)
  others.sort_by(mistake => times_offered(answers, mistake))
  untried = others.filter(mistake => times_offered(answers, mistake) == 0)

  var candidates =
    questions_separating(operation, suspected.first_items(wrong_count), others, edit rng)
  rng.shuffle(edit candidates)
  candidates.sort_by_int(question => times_asked(answers, question.problem))

  // Best is a new problem, then one that tries the most untried mistakes, then an easy one.
  best = candidates.first_items(sample_size).min_by(
    question => (
      times_asked(answers, question.problem),
      untried.count(mistake => question.choice_for(mistake) is none),
      question.problem.left.bottom * question.problem.right.bottom,
    )
  )
  best else panic("some problem separates any three mistakes of one operation")
}

fn times_asked(answers: [Answer], problem: Problem) -> Int {
  answers.count(answer => answer.question.problem == problem)
}
